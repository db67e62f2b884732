#!/bin/sh
# Runs the built program on a real disk, through a review, an erasure and a restore.
set -eu
trap 'chmod -R u+w .' EXIT

expect_exit() {
  expected=$1
  shift
  code=0
  "$PROGRAM" --list list "$@" > out 2> err || code=$?
  [ "$code" = "$expected" ] || { echo "$*: exit code $code"; cat out err; exit 1; }
}

expect_line() { grep -qxF -- "$1" out || { echo "expected '$1' in:"; cat out; exit 1; }; }

# Every name with its mode, owner and time to the nanosecond.
picture() { find backup -printf '%p %y %m %U:%G %T@\n' | LC_ALL=C sort; }

latin1=$(printf 'M\374ller.pdf')
mkdir -p backup/2026-01-01/inbox backup/2026-01-02/kunden/17 backup/2026-01-02/kunden/18
cd backup
echo draft > "2026-01-01/inbox/$latin1"
ln "2026-01-01/inbox/$latin1" 2026-01-02/kunden/17/vertrag.pdf
echo total > 2026-01-02/kunden/17/rechnung.pdf
echo shared > 2026-01-02/kunden/17/foto.jpg
echo other > 2026-01-02/kunden/18/brief.pdf
echo draft > 2026-01-02/kunden/18/vorlage.pdf
ln -s ../18 2026-01-02/kunden/17/nachbar
mkfifo 2026-01-02/kunden/17/pipe
cp -al 2026-01-02 2026-01-03
ln -s 2026-01-03 latest
cd ..
ln backup/2026-01-02/kunden/17/foto.jpg export.jpg
find backup -type d -exec chmod 2555 {} +
tar --format=posix -cf tape.tar backup
picture | grep -av -e 'inbox/M' -e '17/[fnpv]' > expected

expect_exit 0 retain '*/rechnung.pdf' --reason '§ 147 AO'
expect_exit 0 trace K-17 kunden/17 --series backup
expect_line '6. inbox/M\xfcller.pdf: proposed for erasure'
expect_line '7. kunden/18/vorlage.pdf: flagged for review'
expect_exit 0 decide K-17 keep 7
expect_exit 0 approve K-17 --up-to 7

erased='K-17: 1 kept by the reviewer; 1 retained; 1 still named outside the searched folders; 4 fully removed'
expect_exit 3 erase K-17 --series backup
expect_line "$erased"
picture | diff -a expected -

chmod -R u+w backup
rm -r backup
tar -xpf tape.tar
expect_exit 3 repeat --series backup
expect_line "$erased"
picture | diff -a expected -
[ "$(stat -c %a list)" = 700 ]
[ "$(stat -c %a list/list.json)" = 600 ]

# A period ends by the file's real time, in UTC+1, where this zone still has the year before.
export TZ=HST10
touch -d 2015-12-31T23:30:00Z backup/2026-01-02/kunden/17/rechnung.pdf
expect_exit 0 retain '*/rechnung.pdf' --reason '§ 147 AO' --years 8
expect_exit 1 erase K-17 --series backup
expect_line '   retention ended on 2024-12-31: § 147 AO'
expect_exit 0 due --on 2024-12-31
expect_exit 1 due
expect_line '2024-12-31 K-17 4. kunden/17/rechnung.pdf: proposed for erasure'
expect_exit 0 approve K-17 --up-to 7
expect_exit 3 erase K-17 --series backup
expect_exit 0 due
grep -av rechnung.pdf expected > left
picture | diff -a left -
