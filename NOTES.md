# Notes

## Open questions
- **Is a name that comes into sight late a hard link of a file that's already erased?** If no search
  saw both names, as when `--tree` is added after the erasure, it's flagged for its contents. Its
  inode number may be the same, but a restore can give that number to a mere copy.

## Rules that must always hold
1. Nothing is removed until I have approved that name with those contents, not even after a restore.
2. A file that only has the same contents is flagged. It's never approved along with the traced files.
3. A file that's marked for retention is kept and reported, whatever else has been decided.
4. A file is never called fully removed if its link count shows a name outside the searched folders.
5. Everything else stays as it was. Each folder gets its mode and time back, and after a crash the
   next erasure sees to that.
6. Every hard link and successive version of the customer's files is found, or else the report says
   that the search was incomplete.
7. What's proposed depends on the backups, the known paths and my decisions, never on the order in
   which I gave them.
8. A search approves nothing, and matching contents or a reused name alone never get an item proposed.

## Other rules
Searching
- A series' snapshots are its subfolders, apart from lost+found. A file beside them counts as outside.
- Snapshots are ordered by name. Numbers count by value, and 31.12.2026 counts as 2026.12.31.
- A symbolic link is never followed. It's traced and removed like a file, as a pipe or a device is.
- A search is refused if a series has no snapshots, if it would reach a folder twice, or if the
  standing list is inside it.
- A new known path that no snapshot has is refused, since it's probably mistyped.
- Known paths are compared byte for byte. A report shows control characters and bytes that aren't
  UTF-8 as `\xNN`.

Tracing and review
- After a search, an undecided item is proposed exactly when it's at a known path, or hard links and
  versions lead to it from one, or from an item decided `erase`, without passing through a kept item.
  Those that an earlier search saw still count. Its line names that link or version.
- A search sees the hard links between all of the items that it finds, but only the versions of those
  that are traced.
- Every file that was ever at a known path is proposed, even after a gap. So is a hard link that a
  deduplicator made to another customer's identical file. The reviewer has to keep those.
- Two files are successive versions if they have one name in neighboring snapshots, unless the
  earlier one's contents moved to another name just then, or the later one's came from another. Any
  other file that had a traced name is flagged. A move that a search has seen still counts after the
  other name has been erased, as long as the snapshots keep their names.
- Empty files don't count as having the same contents.
- Keeping an item, or taking back a decision to erase it, at once flags the undecided items that
  rested on it alone. A link or version that no search has followed waits for the next search.
- A search changes no item's number. A decided item keeps the line that it had when it was decided,
  unless it turns out to be at a known path.
- Hard links are separate items, so one name can be erased and another kept.

Retention
- A mark has no end date, and holds until it's released.
- In a pattern, `*` also matches slashes. Case and the encoding of an umlaut don't matter.
- A mark on one name keeps the file under all of its names in that search, but doesn't keep a copy.
- When an item's retention ends, by `release` or because a restore lost its mark, it has to be
  approved again.
- `report` shows the last search, so a new or released mark changes an item only at the next one.

Erasing
- Emptied folders stay, so one that's named after the customer still shows that name.
- `erase` removes what's approved even while other items await review.
- `repeat` covers the requests that `erase` has been run for, including what was approved since.
- A file that has changed or gained a link since this run's search is left for the next run. A name
  that has vanished since then counts as a name outside, unless the link count reaches zero.
- A name outside stays in the report until this program removes the file's last name. Deleting it by
  hand doesn't clear it, so search its folder with `--tree`.
- An item that was last seen in folders that this run didn't search is "not confirmed gone".
- A folder is skipped and reported if this user couldn't restore its time or its set-group-ID bit.
- The time that's restored is the modification time. Linux itself updates the change time of those
  folders, and may update the access time of whatever is read.

The standing list
- It has the customer's paths in plain text, with a SHA-256 of each file, and only its owner can read
  it. No command drops a request.
- A list from before links and versions were kept is put right at its next search. A version that
  those searches never followed can't be recovered if one of its two files has gone since, and nor can
  a move whose other name has been erased.
- Runs on one standing list take turns.
