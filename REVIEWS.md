# Reviews

## 2027-01-07, at caea787

One bug, of speed. I saw no file removed without approval, and no folder removed outside a known path.

Tried with the release build on ext4, as root with and without its capabilities:
- About 2,200 drawn series with links, copies, marks and outside names, each erased in three stages with
  `--remove-empty-folders`, restored and repeated. Files, folders, modes, times, the approved items'
  statuses, the count and the exit code matched a model of my own.
- Names that aren't UTF-8 or have line breaks, a path of 8,000 bytes, times from 1938 to 2446, odd
  attribute values, a link or a pipe at or above a known path, and unreadable or foreign folders.
- A list that's cut short or reached through a link, one request inside another, kills and Ctrl-C at
  random moments, and two lists erasing at once.
- 20,000 customers with the same document, a file with 60,000 names, 365 snapshots without hard links,
  and a `repeat` of 300 requests. Each command took under 10 seconds.

### Bug: a search takes minutes when there are many marks

- **Input:** one snapshot has 50,000 customers, each with five files in `kunden/N/rechnungen` and five
  in `kunden/N/briefe` (`Rechnung-0.pdf`, `Bestätigung-0.pdf` and so on, all empty). Every 50th customer
  gets a mark, 1,000 in all: `retain kunden/N/rechnungen --reason AO --years 8`. Then run
  `trace K kunden/17 --series backup`.
- **Right:** a few seconds. That trace takes 2.5 s with no marks, and 4.6 s with `*/rechnungen`, which
  covers 50 times as many files. None of the 1,000 marks touches the request's ten items. An officer who
  marks each requester's invoices by name collects such a list.
- **Seen:** 144 s, with the same totals. It grows with both marks and files: on 100,000 files, 10 marks
  took 0.7 s, 100 took 3.8 s, and 500 took 15 s.

### For the owner to decide

Each of these was seen and could hurt, but is within the written rules.

1. **Other customers' scans are proposed if the scanner's file is filed the same day and left in place.**
   On each of four days, `inbox/scan.pdf` is a new customer's scan, and is linked as `kunden/N/a.pdf`
   from that snapshot on. Tracing `kunden/17` proposes all eight items, including the files of customers
   18, 19 and 20, and flags none. With copies in place of links, deciding `erase` on 17's own scan
   proposes the other three scans, and `approve` and `erase` removed them. No move shows, so NOTES.md
   counts them as versions, but rule 8 reads as if this couldn't happen.
2. **A snapshot that's a symbolic link is left out without a word.** With `backup/d1` linked to
   `../archiv/d1`, which has its own copy, the erasure ends `1 fully removed`, exit 0, and the copy stays.
   It ends the same way if `kunden/17` is a link to `../archiv/17`: only the link goes.
3. **A file that was only in the customer's earlier folder isn't listed.** `d1/kunden/Schulz` has `a` and
   `alt`, and `d2/kunden/Meier` has a link of `a`. Erasing `kunden/Meier` ends `2 fully removed`, exit 0,
   and `alt` stays. Without `alt`, the emptied `kunden/Schulz` stays, and `trace` then refuses that path.
4. **`user.retention` on the series' own folder is ignored without a warning.** The approved files below
   it were erased.
5. **Keeping an item doesn't protect it from another request.** K keeps `kunden/18/a`, and L approves and
   erases it. Nothing warns L's reviewer, and K's report still says "kept by the reviewer".
6. **A wrong, early time ends `--years` at once.** An invoice whose time is zero is proposed, with
   `retention ended on 1978-12-31`. README.md only says that reset times lengthen the period.
7. **An unreadable folder hides a pattern's mark too.** Approve `kunden/17/a` and its link `rechnungen/a`,
   mark `rechnungen`, and erase while that can't be read. `kunden/17/a` goes, though the list has both
   names. The run exits with 1. README.md gives this limit only for the attribute.
8. **A marked empty folder goes, and its mark with it.** An invoice that's put there later is proposed.
   This is the open question in NOTES.md.
9. **Two lists erasing at once can report an outside name that never existed.** In 10 of 20 tries, a later
   `erase` still exited with 3. The backups were right each time.

Two limits in README.md behave as it says. A snapshot that was moved away gives "no longer found", and a
series that was replaced by a copy gives "fully removed". Both exit with 0 while the old files exist.
