# Notes

## Open questions
- **Should a restored file still stand in for one that went missing?** It does, as README.md's limits
  say, so erasing it is "fully removed" though this program never saw the old file's last name go. Read
  strictly, rule 4 would make that "no longer found".
- **Is rule 9's second exception right for returns too?** An expiry can make an old file look new. If the
  name that would show this was erased, the item is taken not to have come back, as the erasure saw it.

## Rules that must always hold
1. No file is removed until I have approved that name with those contents, not even after a restore.
2. A file that only has the same contents is flagged. It's never approved along with the traced files.
3. A file that's marked for retention is kept and reported, whatever else has been decided. No file
   is removed, under any of its names, on or before the last day of any mark that the search found on
   it, or on a folder above it.
4. A file is never called fully removed if its link count shows a name outside the searched folders.
   An item is called that only if this program removed its file's last name.
5. Everything else stays as it was, apart from the empty folders that I ask to have removed. Each
   folder that stays gets its mode and time back, and after a crash the next erasure sees to that.
6. Every hard link and successive version of the customer's files is found, or else the report says
   that the search was incomplete.
7. What's proposed depends on the backups, the known paths and my decisions, never on the order in
   which I gave them.
8. A search approves nothing, and matching contents alone never get an item proposed. Nor does a reused
   name, unless it's reused in the very next snapshot with no move showing, which counts as a version.
9. An erasure never makes a search propose an item that it wouldn't propose if the erased names were
   still there, with two exceptions. A move that only shows in a snapshot made after the erasure counts
   as an edit. And what an erasure saw stays so: an edit stays an edit, and an expiry doesn't make an
   erased item look as if it had come back.
10. Erasing in stages still finds every hard link and version that erasing at the end would, with two
    exceptions. A request doesn't follow them through a file that another request erased, unless its
    own search had seen them. And those that can no longer be told for sure are only flagged, as
    "Tracing and review" says below. So are those of an item that has come back after its erasure.
11. A search that couldn't read everything never gets a new version proposed.
12. The passing of time removes nothing. An item that was retained goes only if I approve it after its
    retention has ended.
13. `--remove-empty-folders` changes nothing about which files are removed, or about any item's status.
14. No folder is removed unless I give that option, and the folder is empty and at or below a known path
    of a request that the run covers.
15. No folder is removed while `user.retention` holds on it, or on a folder above it, from the
    snapshot's or tree's top down.
16. An item that has come back never gets anything new proposed.

## Other rules
Searching
- A series' snapshots are its subfolders, apart from lost+found. A file beside them counts as outside.
- Snapshots are ordered by name. Numbers count by value, and 31.12.2026 counts as 2026.12.31.
  rsnapshot's WORD.N come after all other names, in the order hourly, daily, weekly, monthly, yearly,
  alpha, beta, gamma, delta, and then by N.
- A name is read from the left, and no number counts toward two dates, so 2026.01.02.0200 and
  02.01.2026.0200 are both 2 January. A date that begins with its year has two dots or two dashes, a
  year from 1970 on, a month up to 12 and a day up to 31.
- A symbolic link is never followed. It's traced and removed like a file, as a pipe or a device is.
- A search is refused if a series has no snapshots, if it would reach a folder twice, or if the
  standing list is inside it.
- A new known path that no snapshot has is refused, since it's probably mistyped.
- Known paths are compared byte for byte. A report shows control characters and bytes that aren't
  UTF-8 as `\xNN`.

Tracing and review
- After a search, an undecided item is proposed exactly when it's at a known path, or hard links and
  versions lead to it from one, or from an item decided `erase`, without passing through a kept item.
  Those that an earlier search saw still count. Its line names that link or version. From an item that
  has come back, only those count that a search had followed before.
- A search sees the hard links between all of the items that it finds, but only the versions of those
  that are traced.
- Every file that was ever at a known path is proposed, even after a gap. So is a hard link that a
  deduplicator made to another customer's identical file. The reviewer has to keep those.
- Two files are successive versions if they have one name in neighboring snapshots, unless the
  earlier one's contents moved to another name just then, or the later one's came from another. Any
  other file that had a traced name is flagged.
- An incomplete search flags a new version, wherever its gap is, and the next complete one judges it
  as usual. Versions that an earlier one followed count in any search. So do hard links, unless the gap
  leaves open whether their item has come back.
- A move that the backups showed when one of its names was erased still counts, for every request in
  the list, and however the snapshots are renamed, provided their order stays. If its sign goes in
  some other way, it counts for a request whose search saw it, while the snapshots keep their names.
- Where rules 9 and 10 can't both be kept, a possible version is flagged and not proposed:
  - if the same two contents follow each other at one name twice, by a move and by an edit
  - if a copy of an erased file gets a new neighbor at its name, as when snapshots are thinned, and
    the erased name could have shown that as a move. That copy is known by its contents and its time
    to the second, so a restore has to keep the files' times.
  - if an erasure has left a gap between two copies of an item, which then counts as having come back
  - if an erasure's search was incomplete, and the erased contents could have moved from or to a name
    that it didn't read. A later search follows only the edits of them that the erasure saw, and only
    if no name that it missed shows a move.
- An item's file is new if the item had it in no older snapshot of that series. After an erasure, it's
  new if that request's searches hadn't found the item in it, so a restore counts as coming back, and so
  does a copy in a folder that wasn't searched before. With rsnapshot's names, the last is the oldest.
- A return also shows if the snapshot in which the request last found the item has expired, and a later
  one is without it.
- A return counts for every request in the list, whichever saw it or erased the item. It makes no
  difference to a request in which the item is at a known path, even if that path is added later.
- A snapshot that couldn't be read at that name doesn't count as being without the item. Until a search
  can tell, the item's new links and versions are only flagged.
- A name that comes into sight only after the file's other names were erased is flagged. So is a
  version that no complete search saw until the one beside it was erased.
- Empty files don't count as having the same contents.
- Keeping an item, or taking back a decision to erase it, at once flags the undecided items that
  rested on it alone. A link or version that no search has followed waits for the next search.
- A search changes no item's number. A decided item keeps the line that it had when it was decided,
  unless it turns out to be at a known path.
- `approve` refuses an item that a `repeat` has turned into a proposed one, whether it was flagged or
  retained. The same goes for a `trace` or an `erase` that ended before it had printed its report.
  `report` doesn't end the refusal.
- Hard links are separate items, so one name can be erased and another kept.

Retention
- A mark holds through its last day, or without one until it's released. Days go by UTC+1, and a run
  goes by the day on which its search began.
- A mark whose pattern matches no file is reported even if it's past its last day.
- `--years` gives no end to a file whose last day would be after the year 9999.
- An attribute has a last day only if it's exactly `REASON until YYYY-MM-DD`, with a reason that isn't
  blank and nothing after the date.
- In a pattern, `*` also matches slashes, `?` matches one letter, and nothing else is special. Each
  `*/` at its start may also stand for nothing, so `*/*/a` covers `a` at a snapshot's top.
- Case doesn't matter in a pattern, nor whether an umlaut or ß is in UTF-8, Latin-1 or the DOS code
  page. ß also matches ss, unless a `?` in that pattern has to stand for another ß.
- A mark on one name keeps the file under all of its names in that search, but doesn't keep a copy.
- The reason that's shown is that of the mark that ends last. In a tie it's a pattern's, or else the
  file's own attribute, or else that of the nearest folder above any of its names. The attribute of a
  series' own folder doesn't count.
- If a part of a marked folder can't be listed, each file whose link count shows a name that wasn't
  found is left for the next run, unless that mark is past its last day.
- When an item's retention ends, by its date, by `release` or because a restore lost its mark, it has
  to be approved again. So does one whose mark no search saw in time, if its last day is that of the
  request's previous search or later. A mark that had ended before that search leaves an approval alone.
- An incomplete search ends no retained item's retention by date. It doesn't retain any other item for
  a mark that's past its last day.
- `report` shows the last search, so a new or released mark changes an item only at the next one
  that finds the item. So a retained item whose snapshots have expired stays "retained", until a
  complete search after the last day on record.
- An item that's found with no mark loses its line `retention ended on`, and its place in `due`, unless
  its erasure has already begun.
- `due` leaves out an approved item that the last search didn't find, even if it's "not confirmed gone".

Erasing
- `erase` also reads the files just before and after each copy of what it removes, to tell moves from
  edits. If it can't read one, its search is incomplete.
- `erase` removes what's approved even while other items await review.
- `repeat` covers the requests that `erase` has been run for, including what was approved since.
- A file that has changed since this run's search, or gained a link or the retention attribute, is left
  for the next run. If its folder has gained the attribute, it's left from when the erasure gets there.
  An attribute that's past its last day counts for neither. A name that has vanished since the search
  counts as a name outside, unless the link count reaches zero.
- A name outside stays in the report until this program removes the file's last name. Deleting it by
  hand doesn't clear it, so search its folder with `--tree`.
- An item is "not confirmed gone" if any of its files was last seen in folders that this run didn't
  search, unless that file is already reported for a name outside. So is one that an incomplete search
  doesn't find, even if its file is in sight under some name.
- An item is "no longer found" if any one of its files went missing, even if the erasure removed its
  other copies. That includes a file whose last name went in a killed erasure, or in another request's
  `erase`. If the file turns up again and is erased, the item is "fully removed".
- From one search to the next, a file is known by its device, inode and birth time. If it has been
  written to since, its names are flagged once they come into sight, unless they're traced anyway.
  Erasing it with its new contents also counts for the request's approved item that it was before.
- Searching a folder with `--series` doesn't confirm what was last seen there with `--tree`.
- A folder is skipped and reported if this user couldn't restore its time or its set-group-ID bit.
  Root removes names from such a set-group-ID folder without unlocking it, if it may.
- After a crash, the unlocked folder is known by its inode and its birth time. On a disk that keeps no
  birth times, a later folder with that inode and path is taken for it. If its snapshot has left the
  searched folders, it stays unlocked, with a warning.
- The time that's restored is the modification time. Linux itself updates the change time of those
  folders, and may update the access time of whatever is read.

Empty folders
- They go even while items await review, or the search is incomplete. One that can't be read stays.
- A folder that's no longer there, or no longer empty, when its turn comes is neither counted nor an
  error. Nor is one that stays because it holds a folder that couldn't be removed.
- Standard error names each empty folder that's kept for retention, but not the folders that hold it.
  One that gains the attribute during the run stays. If a folder above it gains it, it stays from when
  the erasure unlocks its parent.
- An empty folder can't be removed if the folder above it is one that an erasure has to skip.
- A signal lets the folder that's unlocked be finished, and after that no more folders go.
- The count has no thousands separator, like the other totals.

The standing list
- It has the customer's paths in plain text, with a SHA-256 of each file, and only its owner can read
  it. It also has the paths of their copies, and a SHA-256 of the files just before and after those.
  No command drops a request.
- A list from before links and versions were kept is put right at its next search. A version that
  those searches never followed can't be recovered if one of its two files has gone since.
- Runs on one standing list take turns.
