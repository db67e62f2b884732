# Reviews

## 2027-01-07, at caea787

One bug, of speed. I saw no file removed without approval, and no folder removed outside a known path.

Tried with the release build on ext4, as root with and without its capabilities:
- About 2,200 drawn series with links, copies, marks and outside names, each erased in three stages with
  `--remove-empty-folders`, restored and repeated. Files, folders, modes, times, the approved items'
  statuses, the count and the exit code matched a model of my own.
- Names that aren't UTF-8 or have line breaks, a path of 8,000 bytes, times from 1938 to 2446, odd
  attribute values, a link or a pipe at or above a known path, and unreadable or foreign folders.
- A list that's cut short or reached through a link, one request inside another, kills and Ctrl-C at
  random moments, and two lists erasing at once.
- 20,000 customers with the same document, a file with 60,000 names, 365 snapshots without hard links,
  and a `repeat` of 300 requests. Each command took under 10 seconds.

### Bug: a search takes minutes when there are many marks

- **Input:** one snapshot has 50,000 customers, each with five files in `kunden/N/rechnungen` and five
  in `kunden/N/briefe` (`Rechnung-0.pdf`, `Bestätigung-0.pdf` and so on, all empty). Every 50th customer
  gets a mark, 1,000 in all: `retain kunden/N/rechnungen --reason AO --years 8`. Then run
  `trace K kunden/17 --series backup`.
- **Right:** a few seconds. That trace takes 2.5 s with no marks, and 4.6 s with `*/rechnungen`, which
  covers 50 times as many files. None of the 1,000 marks touches the request's ten items. An officer who
  marks each requester's invoices by name collects such a list.
- **Seen:** 144 s, with the same totals. It grows with both marks and files: on 100,000 files, 10 marks
  took 0.7 s, 100 took 3.8 s, and 500 took 15 s.

### For the owner to decide

Each of these was seen and could hurt, but is within the written rules.

1. **Other customers' scans are proposed if the scanner's file is filed the same day and left in place.**
   On each of four days, `inbox/scan.pdf` is a new customer's scan, and is linked as `kunden/N/a.pdf`
   from that snapshot on. Tracing `kunden/17` proposes all eight items, including the files of customers
   18, 19 and 20, and flags none. With copies in place of links, deciding `erase` on 17's own scan
   proposes the other three scans, and `approve` and `erase` removed them. No move shows, so NOTES.md
   counts them as versions, but rule 8 reads as if this couldn't happen.
2. **A snapshot that's a symbolic link is left out without a word.** With `backup/d1` linked to
   `../archiv/d1`, which has its own copy, the erasure ends `1 fully removed`, exit 0, and the copy stays.
   It ends the same way if `kunden/17` is a link to `../archiv/17`: only the link goes.
3. **A file that was only in the customer's earlier folder isn't listed.** `d1/kunden/Schulz` has `a` and
   `alt`, and `d2/kunden/Meier` has a link of `a`. Erasing `kunden/Meier` ends `2 fully removed`, exit 0,
   and `alt` stays. Without `alt`, the emptied `kunden/Schulz` stays, and `trace` then refuses that path.
4. **`user.retention` on the series' own folder is ignored without a warning.** The approved files below
   it were erased.
5. **Keeping an item doesn't protect it from another request.** K keeps `kunden/18/a`, and L approves and
   erases it. Nothing warns L's reviewer, and K's report still says "kept by the reviewer".
6. **A wrong, early time ends `--years` at once.** An invoice whose time is zero is proposed, with
   `retention ended on 1978-12-31`. README.md only says that reset times lengthen the period.
7. **An unreadable folder hides a pattern's mark too.** Approve `kunden/17/a` and its link `rechnungen/a`,
   mark `rechnungen`, and erase while that can't be read. `kunden/17/a` goes, though the list has both
   names. The run exits with 1. README.md gives this limit only for the attribute.
8. **A marked empty folder goes, and its mark with it.** An invoice that's put there later is proposed.
   This is the open question in NOTES.md.
9. **Two lists erasing at once can report an outside name that never existed.** In 10 of 20 tries, a later
   `erase` still exited with 3. The backups were right each time.

Two limits in README.md behave as it says. A snapshot that was moved away gives "no longer found", and a
series that was replaced by a copy gives "fully removed". Both exit with 0 while the old files exist.

## 2027-01-08, at bb48938

Three bugs. The first two propose another customer's files, which `approve` and `erase` then remove.
The code hasn't changed since the review above, so its bug is still open too.

Tried by hand where that review didn't look, as root on ext4 and tmpfs. These held up:
- Odd item numbers and dates, arguments that aren't UTF-8, overlapping folders, and patterns with `[` or `\`.
- A folder with ACLs and all of its special bits, 64-bit times, a file of 5 GiB, a socket, and a pipe and
  a symbolic link with names outside.
- Running out of open files, a list that can't be saved, a full or closed output, a hangup under `nohup`,
  a rotation in the middle of an erasure, and a series that's renamed after a kill.
- 50 files that change in each of 730 snapshots, and 20,000 known paths. Each command took under 7 seconds.

Mount points, network disks and other user IDs still haven't been tried.

### Bug 1: two empty files with one name lead from one customer's letter to another's

- **Input:** a clerk starts each letter as an empty `Neu.txt`, writes it, and files it. Run
  `trace K kunden/17 --series backup`, `approve K --up-to 5` and `erase K --series backup` on this series,
  in which each `brief.txt` is a hard link of the `Neu.txt` with its text:

  | Snapshot | `Neu.txt` | `kunden/17/brief.txt` | `kunden/18/brief.txt` |
  |-|-|-|-|
  | d1 | empty | | |
  | d2 | "Dear 17" | | |
  | d3 | | "Dear 17" | |
  | d4 | a new, empty file | "Dear 17" | |
  | d5 | "Dear 18" | "Dear 17" | |
  | d6 | | "Dear 17" | "Dear 18" |

- **Right:** "Dear 18" is at most flagged, and stays. 17's letter is seen to move away, d3 has no `Neu.txt`,
  and no link or version leads to the file in d4. By rule 8, a reused name or matching contents never get
  an item proposed, and NOTES.md says that empty files don't even count as matching.
- **Seen:** `K: 5 proposed for erasure`, with nothing flagged. The two empty files are item 3, and "Dear 18"
  is "the version just before or after item 3". The erasure ends `K: 5 fully removed`, exit 0, and 18's
  letter is gone under both names. The same happens if both letters start from one template. If d4's file
  holds `x`, 18's letter is flagged and stays.

### Bug 2: snapshots named like `2026.01.02.0200` are put out of order

- **Input:** the snapshots are named by `date +%Y.%m.%d.%H%M`: `2026.01.01.0200`, `2026.01.02.0200` and
  `2026.02.01.0200`. All three have `kunden/17/a.pdf`, one file holding "mine". The first also has it as
  `inbox/scan.pdf`. The last has `inbox/scan.pdf` holding "stranger", and its hard link `kunden/18/a.pdf`.
  Trace `kunden/17`, approve up to the last item, and erase.
- **Right:** `K: 2 proposed for erasure; 1 flagged for review`, and 18's files stay. NOTES.md orders snapshots
  by name, with numbers by value, so the two scans aren't neighbors. That's the answer with `-0200` in
  place of `.0200`.
- **Seen:** "3 snapshots from 2026.01.01.0200 to 2026.01.02.0200", with February in the middle, and
  `K: 4 proposed for erasure`. The erasure ends `K: 4 fully removed`, exit 0, and 18's scan is gone. Nightly
  backups within one month go wrong as well, if some start at `0200` and some at `0201`.

### Bug 3: an outside name is still reported after the program has removed it

- **Input:** `backup/d1/kunden/17/a` has one other name, `live/kunden/17/a`. Trace `kunden/17`, approve and
  erase with `--series backup`, which rightly exits with 3. Then run `touch live/kunden/17/a`, and
  `erase K --series backup --tree live`.
- **Right:** `K: 1 fully removed`, exit 0, as without the `touch`. NOTES.md says that a name outside is reported
  "until this program removes the file's last name", and to search its folder with `--tree`.
- **Seen:** that run removes the last name, and ends `K: 1 still named outside the searched folders`, exit 3.
  So does a later `repeat`, though no file is left. It's the same if the outside file was appended to, and
  its new item is approved and erased. Likewise, a file that's only touched between `trace` and `erase` is
  removed, and then called "no longer found", with "went missing, and may still exist elsewhere".

### For the owner to decide

Each of these was seen and could hurt, but an owner could have wanted it.

1. **A retained invoice is proposed once its marked name is out of sight.** `kunden/17/r.pdf` is retained until
   2032 through its hard link in `rechnungen`. If the only snapshot with that link expires, or the folder
   can't be read, the next trace proposes the invoice, and its entry shows no sign of the retention. So does
   a search of just one of two series, where only the other's copy has `user.retention`. In that case
   I approved it, and the unmarked copy was erased.
2. **A mark on a folder of symbolic links keeps only the links.** `rechnungen/r.pdf` points to
   `../kunden/17/r.pdf`, and `rechnungen` is marked. The invoice is proposed and erased, with no warning,
   since the mark does cover a file.
3. **`repeat` succeeds on a restore that it searched at the wrong level.** `restore/kunden/17/alt` is a file that
   no search has seen. `repeat --tree restore` proposes it and exits with 1. `repeat --series restore` says
   `1 fully removed`, exit 0, and so does `--tree` if the files are in `restore/srv`. Only contents that are
   already listed get flagged there.
4. **A document that every customer has makes the list grow with each request.** With `AGB.pdf` in 20,000
   customers' folders, 50 requests made a list of 540 MB, and needed up to 1.7 GB of memory. With 1,000
   customers in 365 snapshots without hard links, each request added 68 MB to the list and 200 MB of memory.
   No command drops a request. One new customer's copy then had to be reviewed in all 50 requests.
5. **A known path misses its other Unicode spelling.** `d1` has `kunden/Müller/alt` with the umlaut as two code
   points, as a Mac may write it, and `d2` has `kunden/Müller/a` with one. The erasure ends
   `1 fully removed`, exit 0, and never lists `alt`. Marks do match both spellings.
6. **Some marks miss a name that they seem to cover.** `k/Sánchez` doesn't cover that name in Latin-1, and
   gives no warning if it covers the UTF-8 one. `k/YILMAZ` doesn't cover `k/Yılmaz`, nor `k/**/rechnungen`
   cover `k/rechnungen`. Those files were proposed.
7. **Recovery undoes a mode that was set since the crash.** I killed an erasure, and locked its open folder by
   hand to 0500. The next erasure put it back to 0555 without a word.
