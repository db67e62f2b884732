# Notes

## Rules that must always hold
1. Nothing is removed until I have approved that name with those contents, not even after a restore.
2. A file that only has the same contents is flagged. It's never approved along with the traced files.
3. A file that's marked for retention is kept and reported, whatever else has been decided.
4. A file is never called fully removed if its link count shows a name outside the searched folders.
5. Everything else stays as it was. Each folder gets its mode and time back, and after a crash the
   next erasure sees to that.
6. Every hard link and successive version of the customer's files is found, or else the report says
   that the search was incomplete.
