# Erase From Every Snapshot

When a customer asks to have their data erased, their files also sit in hundreds of dated backup
folders, often under earlier names. `erase-snapshots` removes them from such a series of read-only,
hard-linked backups on Linux, and leaves everything else as it was.

You give it the paths that you know. It follows hard links and successive versions to the same documents
under other names, and lists them for you to review. It then removes what you have approved, and keeps
whatever is marked for retention. A *standing list* records your decisions, so that you can repeat the
erasure after a restore.

Build it, and put it on your path:

    stet release -o out/erase-snapshots
    export PATH="$PWD/out:$PATH"

Run it as root or as the owner of the backups, at a time when no backup is being made.

## An erasure, step by step

You can run this example as it stands, in an empty folder. Only the report's time and the start of its
full paths will differ.

**1. Make a small backup to try it on.** It has two dated folders, or *snapshots*. Customer 17's contract
began as `inbox/scan.pdf`, and customer 18 has a copy of the same terms of business. `tape.tar` is for
the restore in step 6.

```sh
mkdir -p backup/2026-01-01/inbox backup/2026-01-02/kunden/17/rechnungen backup/2026-01-02/kunden/18
echo contract > backup/2026-01-01/inbox/scan.pdf
ln backup/2026-01-01/inbox/scan.pdf backup/2026-01-02/kunden/17/vertrag.pdf
echo invoice > backup/2026-01-02/kunden/17/rechnungen/1.pdf
echo terms > backup/2026-01-02/kunden/17/agb.pdf
echo terms > backup/2026-01-02/kunden/18/agb.pdf
chmod -R a-w backup
tar -cf tape.tar backup
```

**2. Mark what the law requires you to keep.** This also starts the standing list, in the folder
`erasures`. Keep a real one where a restore won't replace it, and protect it, since it holds file names.

```sh
erase-snapshots --list erasures retain '*/rechnungen' --reason '§ 147 AO'
```

**3. Trace the customer's files.** `K-17` is your name for the request, and `kunden/17` is a *known path*,
which starts at the top of a snapshot.

```sh
erase-snapshots --list erasures trace K-17 kunden/17 --series backup
```

`trace` removes nothing. It prints numbered *items*, each of which is one name with one contents:

```text
Request K-17
Known path: kunden/17
Last search: 2027-01-08T09:00:00Z
Searched: /srv/demo/backup, with 2 snapshots from 2026-01-01 to 2026-01-02

1. kunden/17/agb.pdf: proposed for erasure
   at a known path
   6 bytes, digest 2da4c41ab9e5822e
   in /srv/demo/backup/2026-01-02

2. kunden/17/rechnungen/1.pdf: retained
   at a known path
   8 bytes, digest 3dc92b8f81254df4
   in /srv/demo/backup/2026-01-02
   marked for retention: § 147 AO

3. kunden/17/vertrag.pdf: proposed for erasure
   at a known path
   9 bytes, digest 3dd7131bf1c92dd2
   in /srv/demo/backup/2026-01-02

4. inbox/scan.pdf: proposed for erasure
   a hard link of item 3
   9 bytes, digest 3dd7131bf1c92dd2
   in /srv/demo/backup/2026-01-01

5. kunden/18/agb.pdf: flagged for review
   only its contents match item 1
   6 bytes, digest 2da4c41ab9e5822e
   in /srv/demo/backup/2026-01-02

K-17: 3 proposed for erasure; 1 flagged for review; 1 retained
```

**4. Review the items.** Decide on each flagged item, and keep any proposed one that isn't the
customer's. Here, item 5 belongs to customer 18. Then approve the other proposed items, up to the last
number that you read.

```sh
erase-snapshots --list erasures decide K-17 keep 5
erase-snapshots --list erasures approve K-17 --up-to 5
```
```text
K-17: 3 proposed for erasure; 1 kept by the reviewer; 1 retained
K-17: 3 approved, not yet removed; 1 kept by the reviewer; 1 retained
```

**5. Erase.** The program briefly unlocks each folder, removes the approved files, and gives the folder
back its mode and time.

```sh
erase-snapshots --list erasures erase K-17 --series backup
```

It prints the report again, which now ends with this line:

```text
K-17: 1 kept by the reviewer; 1 retained; 3 fully removed
```

**6. After a restore, repeat every erasure.** The first three commands bring the erased files back.

```sh
chmod -R u+w backup
rm -r backup
tar -xpf tape.tar
erase-snapshots --list erasures repeat --series backup
```
```text
K-17: 1 kept by the reviewer; 1 retained; 3 fully removed
```

`repeat` prints only totals, and `erase-snapshots --list erasures report K-17` shows the items. Anything
that nobody has reviewed is only added to that report.

## Exit codes

| Exit code | Meaning |
|-|-|
| 0 | The command is done. |
| 1 | The search was incomplete. After `erase` or `repeat`, also: an item awaits review, or isn't confirmed gone, or an empty folder couldn't be removed. After `due`: an item is due. |
| 2 | The command was refused, or stopped at an error. |
| 3 | The erasure is done, but a file had a name outside the searched folders. |

## Searching and reviewing

- `--series` can be given several times. `--tree FOLDER` searches a folder as a single snapshot, such
  as a restored file server. Give `erase` the same folders as `trace`.
- `decide` takes `erase`, `keep` or `undecided`, and numbers such as `3 7-12`.
- After you decide to erase a flagged item, run `trace K-17 --series backup` again, to follow its links
  and versions too. That search may add items, and may propose ones that were flagged, so read its report
  before you approve. If you take the decision back, the undecided items that rested on it alone are
  flagged again.
- If `repeat` has turned an existing item into a proposed one, an `approve` that would take that item is
  refused until `trace` or `erase` has printed the request's report.
- A search that couldn't read everything flags new versions, and the next complete one judges them.
- If an erasure was interrupted, run it again. It first restores any folder that was left unlocked.
  What a killed run had already removed is then "no longer found".

## Retention

A file is retained if a `retain` pattern covers one of its names. It's also retained if it has the
extended attribute `user.retention`, or if a folder above it has, from the snapshot's or tree's top down.
A pattern such as `*/rechnungen` also covers `rechnungen` at a snapshot's top. `release PATTERN` takes a
mark away, and `report` alone lists the marks and the requests.

`trace`, `erase` and `repeat` print `mark covers no file: PATTERN` on standard error for each mark that
covers nothing in their search. That changes no exit code.

A mark has no end unless you give it one. All dates go by UTC+1, whatever the machine's time zone.

| Mark | Last day of retention |
|-|-|
| `retain … --until 2032-12-31` | That day, which may be in the past. |
| `retain … --years 8`, from 1 to 100 | 31 December, 8 years after the year of each file's modification time. |
| `user.retention` is `REASON until 2032-12-31` | That day. Any other value has no end. |

Giving a pattern again replaces its whole mark. Of all the marks on an item's files, under any of
their names, the one that ends last counts, and the report gives its reason.

Time alone removes nothing. The first complete search after an item's last day proposes or flags it,
with a line such as `retention ended on 2023-12-31: § 147 AO`, and you have to approve it again. An
item that you kept stays kept. To see which requests need that search, ask what's due:

    erase-snapshots --list erasures due

It prints a line such as `2023-12-31 K-17 2. kunden/17/rechnungen/1.pdf: retained` for each item.

`due` reads only the standing list, so it goes by each request's last search. It lists the items that
are past their last day, and are retained, proposed, flagged, or approved and not yet removed.
`--on YYYY-MM-DD` asks about another day. Marks in a list from an earlier release have no end.

## Empty folders

An erasure leaves its emptied folders, and a name such as `kunden/Meier/Inkasso` still says a lot. To
take them away too, give `erase` or `repeat` this option each time. The list doesn't remember it.

    erase-snapshots --list erasures repeat --series backup --remove-empty-folders

Once the files are removed, the program removes the empty folders at or below the known paths of the
run's requests, in every snapshot and tree that it searched. That includes a folder that was already
empty, and one that held only such folders. A folder that holds a symbolic link isn't empty. One that
can't be removed is named on standard error, and the run goes on. The output ends with a count, such as
`5 empty folders removed`, but `report` doesn't list folders.

An empty folder stays while `user.retention` holds on it, or on a folder above it, from the snapshot's
or tree's top down. Standard error says `empty folder kept for retention: PATH`. It isn't counted, and
changes no exit code. An attribute that's past its last day keeps no folder, and nor does a pattern.

## Templates, moves and earlier releases

Outside the known paths, an item has *come back* if it returns in a new file, after a snapshot of that
series without it or after its erasure. A `Neu.txt` that each letter starts from does that, and may be
another customer's by then. Once a search has seen that, it holds for good. The item is proposed as
before, but its hard links and versions are only flagged, even if you approve it or decide `erase`.
Those that were followed earlier, or that another trail reaches, count as usual.

You can erase in stages. A name such as `inbox/scan.pdf` is reused, and the only sign that the next
scan is another document may be the name that yours moved to. So an erasure remembers such moves, for
every request in the list and however the snapshots are renamed, provided their order stays. Where it
can no longer tell a move from an edit, as after an incomplete search, the file is flagged.

Earlier releases only remembered the moves of items that were already traced. **Any other move whose
only sign they erased stays lost,** so the next file at that name may be proposed as a version. Check
such items before you approve them.

## How it's checked

**The rules for what may be removed are proved. Finding the files, and reading the disk, are only
tested.** A proof is checked by the compiler, and covers every case. A test covers the cases that it
tries. Given what a search has seen and what the standing list has on record, this is proved:

- An erasure removes a file only if that name with those contents was approved before the run.
- A search approves nothing, and `approve` takes no item that has only matching contents to link it to
  the customer.
- A file isn't removed on or before the last day of a retention mark that the search found on it.
- An item isn't called fully removed after an incomplete search, or while a name outside the searched
  folders is on record for it.
- A folder is removed only if you ask for that, and only if it's empty and at or below a known path.

It's only tested that a search finds all of the customer's links and versions, that it finds every mark,
that every approved file does get removed, and that the report is printed correctly. The tests include
kills, power cuts and failing disks. Nothing can prove that a proposed file is really the customer's, so
read each report before you approve it, and read the [limits](#limits).

The rest of this section gives the details.

### What the proofs take for granted

The proofs start from what a search has seen, and what the standing list has on record. For all of the
rules below, these jobs are only tested:
- reading the command line, and recording what you give to `decide`, `retain` and `release`
- listing the snapshots, reading files, attributes and link counts, and noticing what couldn't be read
- opening the right folder for a removal, and following no symbolic link
- that the standing list and the note of an unlocked folder are written and read back correctly
- whether an open item is called proposed, flagged, approved or "not confirmed gone"
- the printed lines and the exit code

### What's proved about the review

- An undecided item counts as the customer's, or is *traced*, exactly when it's at a known path, or
  recorded hard links and versions lead to it from one or from an item decided `erase`, without passing
  through a kept item. From an item that's on record as having come back, only those count that had been
  followed by then. Finding and recording those links and versions is only tested. So is telling a
  version from a copy or a reused name, and following no new version in an incomplete search.
  **A name that's reused in the very next snapshot counts as a version unless a move shows,** so another
  customer's file can be proposed.
- Once an item's return is on record, tracing doesn't change which of its links and versions count, unless
  a known path covers it. That no new item is proposed as its link or version is checked on every call.
  Noticing a return, and which links and versions had been followed by then, are only tested.
- `approve` takes exactly the traced items up to `--up-to`, and changes no item that's already decided.
  It does nothing if it would take one that's on record as proposed since the last printed report.
  Keeping that record is only tested.
- A search approves nothing and changes no item's number. New items are undecided, and no decision
  changes, except that an approval may lapse.

### What's proved about retention

- An erasure removes no name of a file on or before the last day of a mark that this run's search found
  on it, or on a folder above it. Matching a pattern, finding the folders' marks, and working out today's
  date and each mark's last day are only tested.
- An item is retained through the last day of its longest mark. After that it stays retained only if it
  was before, and the search is incomplete. The reason that's shown, and the last day of an item that
  isn't found, are only tested.
- An approval counts for nothing while its item is retained, and lapses when a search ends the retention.
  That it also lapses for a mark which began and ended between two searches is only tested.
- `due` picks exactly the retained, proposed, flagged and approved items whose last day on record is before
  the day asked about, in the order of those days. The order within a day is only tested.

### What's proved about erasing

- An erasure removes only names that were approved before the run, with the contents that its search read,
  in the request that you named or those that `repeat` covers. Just before a name goes, it's looked up
  again, and has the inode, size and time that the search saw.
- The plan for an approved item that isn't retained has each name that the search found for it. That
  they all get removed is only tested.
- A folder is removed only with `--remove-empty-folders`, only if it's empty, and only at or below a known
  path of a request that the run covers. Folders go last, after the files' removal has been saved. Finding
  every empty folder, the count, and that the files and statuses are the same as without the option, are
  only tested.
- A folder isn't removed if `user.retention` holds on it, as read just before, or on a folder above it, as
  read once its parent is unlocked. Finding those folders' attributes, passing on today's date, and
  naming the folders that stay are only tested.
- Nothing changes a file or a folder but those two removals, the unlocking and restoring of folders, and
  the saving of the standing list. Which paths those last two write to is only tested.
- Before an erasure removes any name, it looks for the moves that those names show, and then saves the
  list. What it finds, and that later searches heed it, are only tested.
- A note of a folder's mode and time is saved before anything in it is removed. The note stays until the
  folder is restored, or a later erasure has looked for that folder, which it does before it removes
  anything. Finding the folder again is only tested.

### What's proved about the result

- An item isn't called fully removed while a search still finds it, after an incomplete search, or while
  any of its files is on record.
- A file is put on record if its link count shows a name outside. A file stays on record until its link
  count is seen at zero. One with no name outside also leaves the record if new files take its place, as
  after a restore. Carrying the record from one search to the next is only tested.
- A file that a search finds is taken for one on record only if it has the same device, inode and birth
  time, or without both birth times the same size and time. That a changed file is found is only tested.
- `erase` and `repeat` count as done only if each item is kept, retained, or approved and no longer found
  at its name. If such an approved item has a name outside on record, the outcome says so. Done doesn't
  mean destroyed: the file may be "still there under another name", or "no longer found". Judging whether
  a search looked everywhere that a missing file was last seen is only tested.

### What's tested

- Tracing is tested by examples, and against a plain model on generated histories. The model also goes
  through whole reviews in any order, while snapshots expire.
- Erasing in stages is compared with that model on backups from which nothing is erased. Two requests
  erase in any order, and some erasures stop halfway or miss a name. In between, snapshots are added with
  new changes, renamed, thinned, restored and copied to another disk. The model allows for the limits
  below. Where a version can't be told from a move, it only checks that nothing more is proposed.
- A search is given a gap at each of its stages, and an approval is tried after one that was cut short.
- Items that come back are tested in those models, and by examples with gaps, expiries and other requests.
- The order of snapshots is tested on generated days and times in several styles.
- Marks are tested on generated names in mixed cases and encodings, against a plain matcher, and on
  generated folders. A script times 1,000 marks of several shapes on 500,000 files.
- Periods are tested with generated ends on each kind of mark, on both sides of midnight, and against a
  model of the review while days pass.
- Three standing lists that earlier releases wrote are opened and put right.
- Whole commands run on a simulated disk, by examples and in any order on generated backups, and every
  file and folder is compared before and after. An erasure is tried with a kill, a power cut, a failing
  disk, Ctrl-C, a new link, a moved snapshot, a new mark and a second erasure at each of its file
  operations. A file is also changed, replaced or given the attribute between search and removal.
- The report is compared with that disk, while each erasure searches other series and trees, and while
  snapshots expire, are moved away and come back.
- The removal of empty folders is compared with a plain model on generated trees, beside the same run
  without the option. It's tried with a kill, a power cut, a failing disk, Ctrl-C, a new file or link in
  the way, and a second erasure. Attributes are generated on the folders, and set at each of an erasure's
  file operations.
- On a real disk with birth times, files are touched, written to or replaced between searches.
- A script runs the example above, and compares what it prints.
- Recovery after a kill is tried on a real disk, when the snapshot has been renamed or replaced.
- The built program runs on a real disk, through a restore from tar and on 365 snapshots, as root on ext4.
  It's also run as root with no capabilities, whom Linux holds to modes and ownership like any owner.
  That script, test/owner.py, is written for any user, but has only been run by root. Another user
  ID is only simulated, and network disks weren't tried.

### What's checked as it runs

Each folder's mode and time are read back after they're restored, and a file's retention attribute is
read again before each removal. Linux can't look at a name and remove it in one step, so a change in the
instant between the two goes unnoticed.

## Limits

- `--years` goes by a file's modification time, so a restore that resets the times lengthens the period.
- `due` may list an item early after an incomplete search, which records the last day that it found and
  may have missed a longer mark. No file goes while a search finds that mark.
- `--remove-empty-folders` leaves a folder that isn't at or below a known path, even if the erasure
  emptied it, as with the customer's earlier folder name. Add that path with `trace` while it has files.
- "Fully removed" means that this program removed the file's last name. Its blocks aren't overwritten,
  and the program knows nothing of copies in folders that it didn't search, or inside archives, or of
  what became of the files that a restore replaced.
- Only a birth time tells a file that was touched or written to from a later one with its inode. There's
  none for a symbolic link, a pipe or a device, on a disk that keeps none, or in an older list until a
  search finds the file unchanged. Then a new time or size makes another file, so the item stays "still
  named outside" or "no longer found". And a later file with the same inode, size and time is taken for it.
- A file that a complete search misses is "no longer found", with exit code 0, even if its snapshot was
  only moved or isn't mounted.
- A request doesn't follow links and versions through a file that another request erased, unless one
  of its own searches had seen them. The request that erased the file lists them.
- A return that no search saw goes unnoticed, as when the snapshots that showed it expired first, or
  the item wasn't listed yet. Its links and versions are then proposed.
- A move that only shows in a snapshot made after the erasure counts as an edit. So if the next backup
  has the erased contents at a name that held something else, the two count as versions.
- An edit that an erasure saw stays an edit, even if thinning or a later snapshot would have made it
  look like a move.
- A restored file takes the place of one that went missing, if a search finds the item in new files
  only, in as many snapshots as before, with the same first and last. Erasing those is "fully removed",
  though the old files may have been moved and not destroyed.
- An erasure goes on while a folder can't be opened. That folder doesn't show its `user.retention`, so
  its files may lose their approved names in other folders. They keep the name in that folder, and the
  search is reported as incomplete. Such a folder hides a pattern's mark in the same way.
- An older list keeps the versions that it has followed, even by way of a template or of snapshots that
  were out of order. Check what it proposes before you approve it.

### Limits on what's proposed

- A name that's reused in the very next snapshot counts as a version unless a move shows. So if each
  day's scan is filed as a hard link and left in place, other customers' scans are proposed.
- A snapshot that's a symbolic link is left out without a word. If a known path is one, only the link goes.
- A file that was only ever in the customer's earlier folder isn't listed, unless you add that path.
- A known path misses its other Unicode spelling, such as a Mac's `Müller`. Give both.
- `repeat` can succeed on a restore that it searched at the wrong level, since no known path is there.
  Only contents that are already listed get flagged.
- Keeping an item doesn't protect it from another request, and the report still calls it kept.

### Limits on what's retained

- `user.retention` on a series' own folder is ignored without a warning.
- A file is only retained while the search sees its marked name or copy. If that has expired, can't be
  read or is in another series, the file is proposed.
- A mark on a folder of symbolic links keeps the links, and not the files that they point to.
- A wrong, early modification time ends `--years` at once.
- A pattern can miss a name that it seems to cover: `Sánchez` in Latin-1, `Yılmaz` for `YILMAZ`, or
  `k/rechnungen` for `k/**/rechnungen`.

### Limits on running it

- Two lists that erase at once can report an outside name that never existed.
- Recovery after a crash undoes a mode that you've set on the unlocked folder since.
- A document that every customer has adds all of its copies to each request, and no command drops a
  request. With 20,000 customers, 50 requests made a list of 540 MB.

## Speed and memory

These figures were measured by hand. With 365 snapshots of 20,000 files each (7.3 million names), a trace
or an erasure took about 13 seconds and 70 MB. Memory grows with the number of distinct files, so it takes
far more if a restore has lost the hard links. A request with 100,000 items took about 3 seconds to trace,
5 to 12 to erase, and 230 to 330 MB, the most when many items had been moved or edited.

With 1,000 marks, a trace of 500,000 files took 2 to 3 seconds, against 1 with none. That extra time
grows with the number of marks times the number of names.

Removing 7,665 empty folders from 365 snapshots added under a second, and 100,000 from one tree about 5
seconds. The attributes above each folder are read, so a chain of 2,000 nested ones took 40 seconds.
