# Notes

## Rules that must always hold
Comments in src/ cite these by number.

1. No file is removed until I have approved that name with those contents, not even after a restore.
   A search approves nothing.
2. Matching contents alone never get an item proposed. Such a file is flagged, and is never approved
   along with the traced files.
3. A file that's marked for retention is kept and reported, whatever else has been decided. No file
   is removed, under any of its names, on or before the last day of any mark that the search found on
   it, or on a folder above it.
4. A file is never called fully removed if its link count shows a name outside the searched folders.
   An item is called that only if this program removed its file's last name. A restored file stands in
   for one that went missing, so it's then the restored file's last name that counts.
5. Everything else stays as it was, apart from the empty folders of rule 13. Each folder that stays gets
   its mode and time back, and after a crash the next erasure sees to that.
6. Every hard link and successive version of the customer's files is found, or else the report says
   that the search was incomplete. Such a search never gets a new version proposed, wherever its gap is.
7. What's proposed depends on the backups, the known paths and my decisions, never on the order in
   which I gave them.
8. A reused name alone never gets an item proposed, unless it's reused in the very next snapshot with
   no move showing, which counts as a version.
9. An erasure never makes a search propose an item that it wouldn't propose if the erased names were
   still there, with two exceptions. A move that only shows in a snapshot made after the erasure counts
   as an edit. And what an erasure saw stays so, for returns as for edits: an edit stays an edit, and an
   expiry doesn't make an item count as having come back if only an erased name would show that.
10. Erasing in stages still finds every hard link and version that erasing at the end would, with two
    exceptions. A request doesn't follow them through a file that another request erased, unless its
    own search had seen them. And they're only flagged if rule 11 says so, or if they can no longer be
    told for sure, as listed under "Versions and moves".
11. An item that has come back, whether after a snapshot without it or after its erasure, never gets
    anything new proposed.
12. The passing of time removes nothing. An item that was retained goes only if I approve it after its
    retention has ended.
13. A folder is removed only if I give `--remove-empty-folders`, and it's empty, and it's at or below a
    known path of a request that the run covers. None is removed while `user.retention` holds on it, or
    on a folder above it, from the snapshot's or tree's top down. The option has no effect on which
    files are removed, or on any item's status.

## Other rules
These are the ones that neither SPEC.md nor README.md gives.

### Searching
- A series' snapshots are its subfolders, apart from lost+found. A file beside them counts as outside,
  so searching a folder with `--series` doesn't confirm what was last seen there with `--tree`.
- Snapshots are ordered by name. Numbers count by value, and 31.12.2026 counts as 2026.12.31.
  rsnapshot's WORD.N come after all other names, in the order hourly, daily, weekly, monthly, yearly,
  alpha, beta, gamma, delta, and then by N. Of those, the last is the oldest.
- A name is read from the left, and no number counts toward two dates, so 2026.01.02.0200 and
  02.01.2026.0200 are both 2 January. A date that begins with its year has two dots or two dashes, a
  year from 1970 on, a month up to 12 and a day up to 31.
- A symbolic link is never followed. It's traced and removed like a file, as a pipe or a device is.
- A search is refused if a series has no snapshots, if it would reach a folder twice, if the standing
  list is inside it, or if no snapshot has a new known path, which is then probably mistyped.
- Known paths are compared byte for byte. A report shows control characters and bytes that aren't
  UTF-8 as `\xNN`.

### Tracing and review
- A search sees the hard links between all of the items that it finds, but only the versions of those
  that are traced. What an earlier search saw still counts. A proposed item's line names the link or
  version that leads to it.
- Every file that was ever at a known path is proposed, even after a gap. So is a hard link that a
  deduplicator made to another customer's identical file. The reviewer has to keep those.
- Hard links are separate items, so one name can be erased and another kept.
- Empty files don't count as having the same contents.
- Keeping an item, or taking back a decision to erase it, at once flags the undecided items that
  rested on it alone. A link or version that no search has followed waits for the next search.
- A decided item keeps the line that it had when it was decided, unless it turns out to be at a known
  path.
- `approve` refuses an item that has turned into a proposed one unseen, whether it was flagged or
  retained. Besides a `repeat`, a `trace` or an `erase` can do that, if it ends before it has printed
  its report.

### Versions and moves
- Two files are successive versions if they have one name in neighboring snapshots, unless the
  earlier one's contents moved to another name just then, or the later one's came from another. Any
  other file that had a traced name is flagged.
- If the sign of a move goes in some other way than by an erasure, the move counts for a request whose
  search saw it, while the snapshots keep their names.
- A name that comes into sight only after the file's other names were erased is flagged. So is a
  version that no complete search saw until the one beside it was erased.
- Where rules 9 and 10 can't both be kept, a possible version is flagged and not proposed:
  - if the same two contents follow each other at one name twice, by a move and by an edit
  - if a copy of an erased file gets a new neighbor at its name, as when snapshots are thinned, and
    the erased name could have shown that as a move. That copy is known by its contents and its time
    to the second, so a restore has to keep the files' times.
  - if an erasure has left a gap between two copies of an item, which then counts as having come back
  - if an erasure's search was incomplete, and the erased contents could have moved from or to a name
    that it didn't read. A later search follows only the edits of them that the erasure saw, and only
    if no name that it missed shows a move.

### Items that come back
- An item's file is new if the item had it in no older snapshot of that series. After an erasure, it's
  new if that request's searches hadn't found the item in it, so a restore counts as coming back, and so
  does a copy in a folder that wasn't searched before. A return also shows if the snapshot in which the
  request last found the item has expired, and a later one is without it.
- A return counts for every request in the list, whichever saw it or erased the item. It makes no
  difference to a request in which the item is at a known path, even if that path is added later.

### Incomplete searches
- Hard links count in any search, and so do the versions that an earlier one followed. But a snapshot
  that couldn't be read at an item's name doesn't count as being without the item. While that leaves
  open whether it has come back, its new links and versions are only flagged.
- `erase` also reads the files just before and after each copy of what it removes, to tell moves from
  edits. If it can't read one, its search is incomplete.
- An item that an incomplete search doesn't find is "not confirmed gone", even if its file is in sight
  under some name.
- If a part of a marked folder can't be listed, each file whose link count shows a name that wasn't
  found is left for the next run, unless that mark is past its last day.

### Retention
- A run goes by the day on which its search began.
- A mark whose pattern matches no file is reported even if it's past its last day.
- `--years` gives no end to a file whose last day would be after the year 9999.
- An attribute has a last day only if its reason isn't blank, and nothing follows the date.
- In a pattern, `*` also matches slashes, `?` matches one letter, and nothing else is special. Each
  `*/` at its start may also stand for nothing, so `*/*/a` covers `a` at a snapshot's top.
- Case doesn't matter in a pattern, nor whether an umlaut or ß is in UTF-8, Latin-1 or the DOS code
  page. ß also matches ss, unless a `?` in that pattern has to stand for another ß.
- A mark on one name keeps the file under all of its names in that search, but doesn't keep a copy.
- If the longest marks end on the same day, the reason that's shown is a pattern's, or else the file's
  own attribute, or else that of the nearest folder above any of its names.
- An item has to be approved again however its retention ends: by its date, by `release` or because a
  restore lost its mark. So does one whose mark no search saw in time, if its last day is that of the
  request's previous search or later. A mark that had ended before that search leaves an approval alone.
- `report` shows the last search, so a new or released mark changes an item only at the next one
  that finds the item. So a retained item whose snapshots have expired stays "retained", until a
  complete search after the last day on record.
- An item that's found with no mark loses its line `retention ended on`, and its place in `due`, unless
  its erasure has already begun.
- `due` leaves out an approved item that the last search didn't find, even if it's "not confirmed gone".

### Erasing
- `erase` removes what's approved even while other items await review.
- `repeat` covers the requests that `erase` has been run for, including what was approved since.
- A file that has changed since this run's search, or gained a link or the retention attribute, is left
  for the next run. If its folder has gained the attribute, it's left from when the erasure gets there.
  An attribute that's past its last day counts for neither. A name that has vanished since the search
  counts as a name outside, unless the link count reaches zero.
- A name outside stays in the report until this program removes the file's last name. Deleting it by
  hand doesn't clear it, so search its folder with `--tree`.
- An item is "not confirmed gone" if any of its files was last seen in folders that this run didn't
  search, unless that file is already reported for a name outside.
- An item is "no longer found" if any one of its files went missing, even if the erasure removed its
  other copies. That includes a file whose last name went in a killed erasure, or in another request's
  `erase`. If the file turns up again and is erased, the item is "fully removed".
- If a file on record has been written to, its names are flagged once they come into sight, unless
  they're traced anyway. Erasing it with its new contents also counts for the request's approved item
  that it was before.
- A folder is skipped and reported if this user couldn't restore its time or its set-group-ID bit.
  Root removes names from such a set-group-ID folder without unlocking it, if it may.
- After a crash, the unlocked folder is known by its inode and its birth time. On a disk that keeps no
  birth times, a later folder with that inode and path is taken for it. If its snapshot has left the
  searched folders, it stays unlocked, with a warning.
- The time that's restored is the modification time. Linux itself updates the change time of those
  folders, and may update the access time of whatever is read.

### Empty folders
- They go even while items await review, or the search is incomplete. One that can't be read stays, and
  one can't be removed if the folder above it is one that an erasure has to skip.
- A folder that's no longer there, or no longer empty, when its turn comes is neither counted nor an
  error. Nor is one that stays because it holds a folder that couldn't be removed.
- An attribute that's set during the run keeps the folder itself at once, and the folders below it from
  when the erasure unlocks their parent. Standard error doesn't name the folders that hold a kept one.
- A signal lets the folder that's unlocked be finished, and after that no more folders go.

### The standing list
- It has the customer's paths in plain text, with a SHA-256 of each file, and only its owner can read
  it. It also has the paths of their copies, and a SHA-256 of the files just before and after those.
- A list from before links and versions were kept is put right at its next search. A version that
  those searches never followed can't be recovered if one of its two files has gone since.
- Runs on one standing list take turns.
