# Erase From Every Snapshot

`erase-snapshots` removes one customer's files from a series of read-only, hard-linked backups on
Linux. It traces their earlier names, lets you review what it found, and leaves everything else as
it was. A standing list repeats the erasure after a restore.

Build it with `stet release -o out/erase-snapshots`. Run it as root or as the owner of the backups,
at a time when no backup is being made.

## An erasure

Here `backup` holds the dated folders, and paths start at the top of a snapshot. `erasures` is the
standing list. Keep it where a restore won't replace it, and protect it: it holds file names.

    erase-snapshots --list erasures retain '*/rechnungen' --reason '§ 147 AO' --years 8
    erase-snapshots --list erasures trace K-17 kunden/17 --series backup

`trace` removes nothing. It prints numbered *items*, each of which is one name with one contents:

    4. inbox/scan.pdf: proposed for erasure
       a hard link of item 2
       6 bytes, digest 7eb2ca55b87a4d45
       in /srv/backup/2026-01-01

    5. mail/anhang.pdf: flagged for review
       only its contents match item 3

Decide on each flagged item, and keep any proposed one that isn't the customer's. Then approve the
other proposed items, up to the last number that you read, and erase:

    erase-snapshots --list erasures decide K-17 keep 5
    erase-snapshots --list erasures approve K-17 --up-to 5
    erase-snapshots --list erasures erase K-17 --series backup

`decide` takes `erase`, `keep` or `undecided`, and numbers such as `3 7-12`. After you decide to
erase a flagged item, run `trace K-17 --series backup` again, to follow its links and versions too.
That search may add items, and may propose ones that were flagged, so read its report before you
approve. If you take the decision back, the undecided items that rested on it alone are flagged again.

You can erase in stages. A name such as `inbox/scan.pdf` is reused, and the only sign that the next
scan is another document may be the name that yours moved to. So an erasure remembers such moves, for
every request in the list and however the snapshots are renamed, provided their order stays. Where it
can no longer tell a move from an edit, as after an incomplete search, the file is flagged.

Earlier releases only remembered the moves of items that were already traced. **Any other move whose
only sign they erased stays lost,** so the next file at that name may be proposed as a version. Check
such items before you approve them.

After a restore, repeat every erasure. Anything that nobody has reviewed is only added to the report.

    erase-snapshots --list erasures repeat --series backup
    erase-snapshots --list erasures report K-17

`repeat` prints only totals. If it has turned an existing item into a proposed one, an `approve` that
would take that item is refused until `trace` or `erase` has printed the request's report.

- `--series` can be given several times. `--tree FOLDER` searches a folder as a single snapshot, such
  as a restored file server. Give `erase` the same folders as `trace`.
- A file is retained if a `retain` pattern covers one of its names, or if it has the extended
  attribute `user.retention`, or a folder above it has, from the snapshot's or tree's top down.
  A pattern such as `*/rechnungen` also covers `rechnungen` at a snapshot's top.
  `release PATTERN` takes a mark away, and `report` alone lists the marks and the requests.
- `trace`, `erase` and `repeat` print `mark covers no file: PATTERN` on standard error for each mark
  that covers nothing in their search. That changes no exit code.
- A search that couldn't read everything flags new versions, and the next complete one judges them.
- If an erasure was interrupted, run it again. It first restores any folder that was left unlocked.
  What a killed run had already removed is then "no longer found".

| Exit code | Meaning |
|-|-|
| 0 | Done. |
| 1 | The search was incomplete. After `erase` or `repeat`, also: an item awaits review, or isn't confirmed gone, or an empty folder couldn't be removed. After `due`: an item is due. |
| 2 | The command was refused, or stopped at an error. |
| 3 | The erasure is done, but a file had a name outside the searched folders. |

## Empty folders

An erasure leaves its emptied folders, and a name such as `kunden/Meier/Inkasso` still says a lot. To
take them away too, give `erase` or `repeat` this option each time. The list doesn't remember it.

    erase-snapshots --list erasures repeat --series backup --remove-empty-folders
    K-17: 1 kept by the reviewer; 4 fully removed
    5 empty folders removed

Once the files are removed, it removes the empty folders at or below the known paths of the run's
requests, in every snapshot and tree that it searched. That includes a folder that was already empty,
and one that held only such folders. A folder that holds a symbolic link isn't empty. One that can't be
removed is named on standard error, and the run goes on. `report` doesn't list folders.

## Retention periods

A mark has no end unless you give it one. All dates go by UTC+1, whatever the machine's time zone.

| Mark | Last day of retention |
|-|-|
| `retain … --until 2032-12-31` | That day, which may be in the past. |
| `retain … --years 8`, from 1 to 100 | 31 December, 8 years after the year of each file's modification time. |
| `user.retention` is `REASON until 2032-12-31` | That day. Any other value has no end. |

Giving a pattern again replaces its whole mark. Of all the marks on an item's files, under any of
their names, the one that ends last counts, and the report gives its reason.

Time alone removes nothing. The first complete search after an item's last day proposes or flags it,
with a line such as `retention ended on 2023-12-31: § 147 AO`, and you have to approve it again. An
item that you kept stays kept. To see which requests need that search, ask what's due:

    erase-snapshots --list erasures due
    2023-12-31 K-17 4. kunden/17/rechnungen/a.pdf: retained

`due` reads only the standing list, so it goes by each request's last search. It lists the items that
are past their last day, and are retained, proposed, flagged, or approved and not yet removed.
`--on YYYY-MM-DD` asks about another day. Marks in a list from an earlier release have no end.

## Limits

- `--years` goes by a file's modification time, so a restore that resets the times lengthens the period.
- `due` may list an item early after an incomplete search, which records the last day that it found and
  may have missed a longer mark. No file goes while a search finds that mark.
- `--remove-empty-folders` leaves a folder that isn't at or below a known path, even if the erasure
  emptied it, as with the customer's earlier folder name. Add that path with `trace` while it has files.
- A mark keeps files, so it doesn't keep an empty folder, whose `user.retention` goes with it.
- "Fully removed" means that this program removed the file's last name. Its blocks aren't overwritten,
  and the program knows nothing of copies in folders that it didn't search, or inside archives, or of
  what became of the files that a restore replaced.
- A file that a complete search misses is "no longer found", with exit code 0, even if its snapshot was
  only moved or isn't mounted.
- A request doesn't follow links and versions through a file that another request erased, unless one
  of its own searches had seen them. The request that erased the file lists them.
- A move that only shows in a snapshot made after the erasure counts as an edit. So if the next backup
  has the erased contents at a name that held something else, the two count as versions.
- An edit that an erasure saw stays an edit, even if thinning or a later snapshot would have made it
  look like a move.
- A restored file takes the place of one that went missing, if a search finds the item in new files
  only, in as many snapshots as before, with the same first and last. Erasing those is "fully removed",
  though the old files may have been moved and not destroyed.
- An erasure goes on while a folder can't be opened. That folder doesn't show its `user.retention`, so
  its files may lose their approved names in other folders. They keep the name in that folder, and the
  search is reported as incomplete.

## How it's checked

Proved:
- An undecided item is traced when it's at a known path, or followed links and versions lead to it
  from one or from an item decided `erase`, without passing through a kept item. No other is, so
  matching contents or a reused name alone never trace one. Finding, recording and following those
  links and versions in a search, and what the report shows of them, are only tested. So is the rule
  that an incomplete search follows no new version.
- `approve` takes exactly the traced items up to `--up-to`, and never changes a later one or one that's
  already decided. It does nothing if it would take an item that's on record as unread. Keeping that
  record, reading the numbers from the command line, and `decide`, are only tested.
- A search approves nothing. In each list that `trace`, `erase` or `repeat` saves, every item has its
  old number and a new one is undecided. No decision changes, except that an approval may lapse.
- An approval counts for nothing while its item is on record as retained, and no search ends an item's
  retention and leaves it approved. That a mark which began and ended between two searches also takes
  an approval back is only tested.
- An erasure removes only file names that the saved list had approved before the run, in the request
  that you named or those that `repeat` covers, and only where the file that was read has the approved
  contents. Just before, the name is looked up again, and has the inode, size and time that the search
  saw. Loading the list, listing the snapshots, reading a file and opening the planned folder are only
  tested.
- An erasure removes no name of a file on or before the last day of a mark that this run's search found
  on it: its attribute, the longest of its folders', or a mark on any path that it was seen at. Each
  item of that file counts as retained or kept. Matching a pattern, reading the attributes, finding
  the longest folder mark above a file, and working out today's date and the last day from `--years`
  are only tested.
- Given an item's longest mark, it's retained through that mark's last day. After that it stays retained
  only if it was before, and the search is incomplete. Noticing gaps, the last day on record for an item
  that isn't found, and the reason that's shown are only tested.
- `due` picks exactly the items whose last day on record is before the day asked about, and that are
  retained, proposed, flagged or approved, in the order of their last days. The order within a day, the
  lines and the exit code are only tested.
- The plan for an approved item that isn't retained has each name that the search found for it.
  That they all get removed is only tested.
- The removal of empty folders runs only with its option, and is given only folders at or below a saved
  known path of a request that the run covers. It uses only the call that removes a folder if it's
  empty. No file is removed once it has begun, and the list is saved between the two. Reading the option,
  opening the planned folder, following no link, finding every empty folder, the count, and that the
  files and statuses are the same as without the option, are only tested.
- Nothing changes a file or a folder but those two removals, the unlocking and restoring of folders, and
  the saving of the standing list. Which paths those last two write to is only tested.
- Each file that a search finds for an item is recorded if its link count shows a name outside. An
  update of that record drops it only if the search saw the file again. An item isn't called fully
  removed while it's present or has such a record, or after a search with gaps. `erase` and `repeat`
  count as done only if each item is kept, retained, or approved and no longer at its name, with no
  file on record that's named outside or wasn't seen. Counting links and names, noticing gaps, judging
  whether a search covered a file's folders, carrying the record from one search to the next, printing
  the report and turning the outcome into an exit code are only tested.
- An update drops no file from an item's record until its link count is seen at zero, or the item is
  found where it was in new files only, as after a restore. An item with any file on record isn't called
  fully removed. Reading the link count after a removal is only tested.
- The list is saved before any removal, and so is a note of the folder's mode and time. The note goes
  only after the folder is restored, or after a later erasure has looked for that folder, which it does
  before it removes anything. Finding it is only tested.
- The search for the moves around the names to remove comes before the list is saved. What it finds,
  and that later searches heed it, are only tested.

Tested:
- Tracing, by examples and against a plain model on generated histories. The model also goes through
  whole reviews in any order, while snapshots expire.
- Erasing in stages, against that model on backups from which nothing is erased. Two requests erase
  in any order, and some erasures stop halfway or miss a name. In between, snapshots are added with
  new changes, renamed, thinned, restored and copied to another disk. The model allows for the limits
  above. Where a version can't be told from a move, it only checks that nothing more is proposed.
- A gap at each stage of a search, and an approval after a search that was cut short.
- Marks, on generated names in mixed cases and encodings, and on generated folders.
- Periods, with generated ends on each kind of mark, on both sides of midnight, and against a model
  of the review while days pass.
- Opening older standing lists and putting them right, from three that earlier releases wrote.
- Whole commands on a simulated disk, comparing every file and folder before and after, by examples
  and in any order on generated backups. An erasure is tried with a kill, a power cut, a failing disk,
  Ctrl-C, a new link, a moved snapshot, a new mark and a second erasure at each of its file
  operations. A file is also changed, replaced or given the attribute between search and removal.
- Empty folders, against a plain model on generated trees, beside the same run without the option. Their
  removal is tried with a kill, a power cut, a failing disk, Ctrl-C, a new file or link in the way, and
  a second erasure.
- The report against that disk, while each erasure searches other series and trees, and while
  snapshots expire, are moved away and come back.
- Recovery after a kill on a real disk, when the snapshot has been renamed or replaced.
- The built program on a real disk, through a restore from tar and on 365 snapshots, as root on ext4.
  It's also run as root with no capabilities, whom Linux holds to modes and ownership like any owner.
  That script, test/owner.py, is written for any user, but has only been run by root. Another user
  ID is only simulated, and network disks weren't tried.

Checked as it runs: each folder's mode and time are read back after they're restored, and a file's
retention attribute is read again before each removal. Linux can't look at a name and remove it in one
step, so a change in the instant between the two goes unnoticed.

By hand, with 365 snapshots of 20,000 files each (7.3 million names), a trace or an erasure took about
13 seconds and 70 MB. Memory grows with the number of distinct files, so it takes far more if a restore
has lost the hard links. A request with 100,000 items took about 3 seconds to trace, 5 to 12 to
erase, and 230 to 330 MB, the most when many items had been moved or edited.

Removing 7,665 empty folders from 365 snapshots added under a second, and 100,000 from one tree about 3
seconds. Each folder is opened from the top, so a chain of 2,000 nested ones took 50 seconds.
