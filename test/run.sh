#!/bin/sh
# Runs the built program on a real disk.
set -eu

mkdir -p backup/day1/inbox backup/day2/kunden/17
echo draft > backup/day1/inbox/scan.pdf
ln backup/day1/inbox/scan.pdf backup/day2/kunden/17/vertrag.pdf

"$PROGRAM" --list list trace K-17 kunden/17 --series backup > out
grep -qx '2. inbox/scan.pdf: proposed for erasure' out
