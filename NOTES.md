# Notes

## Open questions
- **Should emptied folders go too?** The spec removes files and restores folders, so folders stay. A
  folder that's named after the customer still shows that name.
- **How is a file marked for retention?** The spec doesn't say. It's by a pattern in the standing
  list, or by the attribute `user.retention`. A mark has no end date, and holds until it's released.
- **May the standing list hold the customer's paths?** It has them in plain text, with a SHA-256 of
  each file, and only its owner can read it. No command drops a request.
- **Is every file that was ever at a known path the customer's?** It's proposed as such, even after
  a gap. So is a hard link that a deduplicator made to another customer's identical file. The
  reviewer has to keep those that aren't.

## Rules that must always hold
1. Nothing is removed until I have approved that name with those contents, not even after a restore.
2. A file that only has the same contents is flagged. It's never approved along with the traced files.
3. A file that's marked for retention is kept and reported, whatever else has been decided.
4. A file is never called fully removed if its link count shows a name outside the searched folders.
5. Everything else stays as it was. Each folder gets its mode and time back, and after a crash the
   next erasure sees to that.
6. Every hard link and successive version of the customer's files is found, or else the report says
   that the search was incomplete.

## Other rules
Searching
- A series' snapshots are its subfolders, apart from lost+found. A file beside them counts as outside.
- Snapshots are ordered by name. Numbers count by value, and 31.12.2026 counts as 2026.12.31.
- A symbolic link is never followed. It's traced and removed like a file, as a pipe or a device is.
- A search is refused if a series has no snapshots, if it would reach a folder twice, or if the
  standing list is inside it.
- A new known path that no snapshot has is refused, since it's probably mistyped.
- Known paths are compared byte for byte. A report shows control characters and bytes that aren't
  UTF-8 as `\xNN`.

Tracing and review
- Two files are successive versions if they have one name in neighboring snapshots, unless the
  earlier one's contents moved to another name just then, or the later one's came from another. Any
  other file that had a traced name is flagged.
- Empty files don't count as having the same contents.
- Keeping an item turns the undecided items that were found through it into flagged ones.
- Hard links are separate items, so one name can be erased and another kept.

Retention
- In a pattern, `*` also matches slashes. Case and the encoding of an umlaut don't matter.
- A mark on one name keeps the file under all of its names in that search, but doesn't keep a copy.
- When an item's retention ends, by `release` or because a restore lost its mark, it has to be
  approved again.
- `report` shows the last search, so a new or released mark changes an item only at the next one.

Erasing
- `erase` removes what's approved even while other items await review.
- `repeat` covers the requests that `erase` has been run for, including what was approved since.
- A file that has changed or gained a link since this run's search is left for the next run. A name
  that has vanished since then counts as a name outside, unless the link count reaches zero.
- A name outside stays in the report until this program removes the file's last name. Deleting it by
  hand doesn't clear it, so search its folder with `--tree`.
- An item that was last seen in folders that this run didn't search is "not confirmed gone".
- A folder is skipped and reported if this user couldn't restore its time or its set-group-ID bit.
- The time that's restored is the modification time. Linux itself updates the change time of those
  folders, and may update the access time of whatever is read.
- Runs on one standing list take turns.
