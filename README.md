# Erase From Every Snapshot

`erase-snapshots` removes one customer's files from a series of read-only, hard-linked backups on
Linux. It traces their earlier names, lets you review what it found, and leaves everything else as
it was. A standing list repeats the erasure after a restore.

Build it with `stet release -o out/erase-snapshots`. Run it as root or as the owner of the backups,
at a time when no backup is being made.

## An erasure

Here `backup` holds the dated folders, and paths start at the top of a snapshot. `erasures` is the
standing list. Keep it where a restore won't replace it, and protect it: it holds file names.

    erase-snapshots --list erasures retain '*/rechnungen' --reason '§ 147 AO'
    erase-snapshots --list erasures trace K-17 kunden/17 --series backup

`trace` removes nothing. It prints numbered *items*, each of which is one name with one contents:

    4. inbox/scan.pdf: proposed for erasure
       a hard link of item 2
       6 bytes, digest 7eb2ca55b87a4d45
       in /srv/backup/2026-01-01

    5. mail/anhang.pdf: flagged for review
       only its contents match item 3

Decide on each flagged item, and keep any proposed one that isn't the customer's. Then approve the
other proposed items, up to the last number that you read, and erase:

    erase-snapshots --list erasures decide K-17 keep 5
    erase-snapshots --list erasures approve K-17 --up-to 5
    erase-snapshots --list erasures erase K-17 --series backup

`decide` takes `erase`, `keep` or `undecided`, and numbers such as `3 7-12`. After you decide to
erase a flagged item, run `trace K-17 --series backup` again, to follow its links and versions too.
That search may add items, and may propose ones that were flagged, so read its report before you
approve. If you take the decision back, the undecided items that rested on it alone are flagged again.

You can erase in stages. A name such as `inbox/scan.pdf` is reused, and the only sign that the next
scan is another document may be the name that yours moved to. So an erasure remembers such moves, for
every request in the list and however the snapshots are renamed, provided their order stays. Where it
can no longer tell a move from an edit, as after an incomplete search, the file is flagged.

Earlier releases only remembered the moves of items that were already traced. **Any other move whose
only sign they erased stays lost,** so the next file at that name may be proposed as a version. Check
such items before you approve them. NOTES.md has the other limits, under its open questions.

After a restore, repeat every erasure. Anything that nobody has reviewed is only added to the report.

    erase-snapshots --list erasures repeat --series backup
    erase-snapshots --list erasures report K-17

- `--series` can be given several times. `--tree FOLDER` searches a folder as a single snapshot, such
  as a restored file server.
- A file is retained if a `retain` pattern covers one of its names, or if it has the extended
  attribute `user.retention`. `release PATTERN` takes a mark away, and `report` alone lists the marks
  and the requests.
- If an erasure was interrupted, run it again. It first restores any folder that was left unlocked.

| Exit code | Meaning |
|-|-|
| 0 | Done. |
| 1 | The search was incomplete. After `erase` or `repeat`, also: an item awaits review, or isn't confirmed gone. |
| 2 | The command was refused, or stopped at an error. |
| 3 | The erasure is done, but a file had a name outside the searched folders. |

"Fully removed" means that the file has no name left. Its blocks aren't overwritten, and the program
knows nothing of copies in folders that it didn't search, or inside archives.

## How it's checked

Proved:
- An undecided item is traced when it's at a known path, or followed links and versions lead to it
  from one or from an item decided `erase`, without passing through a kept item. No other is, so
  matching contents or a reused name alone never trace one. Finding, recording and following those
  links and versions in a search, and what the report shows of them, are only tested.
- `approve` takes exactly the traced items up to `--up-to`, and never changes a later one or one that's
  already decided. A newly found item is undecided.
- Names are planned for removal only for an item that's approved and not retained, and only where
  the file that was read has that item's contents.
- A file gets a reason for retention exactly when it has the attribute or a mark covers one of its
  paths. Matching a pattern, and carrying the reason to the item, are only tested.
- A name is removed only after it was looked up again, and had the inode, size and time that the
  search saw.
- A link that the search can't account for is recorded, and stays so until a search sees that file
  again. An item isn't called fully removed while such a record remains, or after a search with
  gaps. Finding an item's files, reading their link counts and printing the report are only tested.
- The list is saved before any removal, and a note of a folder's mode and time before it's unlocked.
  The search for the moves around the names to remove comes before that save. What it finds, and
  that later searches heed it, are only tested.

Tested:
- Tracing, by examples and against a plain model on generated histories. The model also goes through
  whole reviews in any order, while snapshots expire, and checks that no search changes a number or
  approves anything.
- Erasing in stages, against that model on backups from which nothing is erased. Two requests erase
  in any order, some erasures stop halfway or miss a name, and snapshots are renamed and thinned.
- Opening older standing lists and putting them right, from two that earlier releases wrote.
- Whole commands on a simulated disk, comparing every file and folder before and after. An erasure is
  tried with a kill, a power cut, a failing disk, Ctrl-C, a new link, a moved snapshot and a second
  erasure at each of its file operations.
- The built program on a real disk, through a restore from tar and on 365 snapshots. Those runs were
  as root on ext4. Other users are only simulated, and network disks weren't tried.

Checked as it runs: each folder's mode and time are read back after they're restored.

By hand, with 365 snapshots of 20,000 files each (7.3 million names), a trace or an erasure took about
13 seconds and 70 MB. Memory grows with the number of distinct files, so it takes far more if a restore
has lost the hard links. A request with 100,000 items took about 3 seconds to trace, 5 to 12 to
erase, and 230 to 330 MB, the most when many items had been moved or edited.
