#!/bin/sh
# Tries the built program on 3 million readings, in four runs:
#   1. an import that's killed partway through
#   2. settling that import by an export
#   3. a resumed import that rejects some readings, and a retry of those
#   4. an import whose output contradicts its offsets
set -eu

awk 'BEGIN {
  print "meter,time,kwh"
  for (n = 1; n <= 3000000; n++) printf "M%06d,T%d,%d.5\n", n % 100000, n / 100000, n % 977
}' > in

# 1. The importer is awk, which drops a reading early on and is killed at two million.
code=0
"$PROGRAM" watch --job job --input in --header-lines 1 --input-key '{meter},{time},*' \
  --output out --output-key 'ok {meter} {time}' \
  awk -F, 'NR > 1 && NR != 50 { print "ok", $1, $2 > "out" }
    NR == 2000001 { fflush("out"); system("sleep 1; kill -9 $PPID") }' in || code=$?
test "$code" = 1

grep -q '^3000000 records: 1999999 finished' job/result/summary.txt
test "$(head -n 1 job/result/review.tsv | cut -f 1)" = 50
test "$(wc -l < job/result/review.tsv)" -lt 50000

# The rest of the review list, and then the resume file, are the input from the crash on.
tail -n +2 job/result/review.tsv | cut -f 3- > unfinished
tail -n +2 job/result/remaining >> unfinished
tail -n +2000002 in | cmp - unfinished

# 2. The database also has the 100 readings after the crash, and a million from another import.
awk -F, 'NR > 1 && NR != 50 && NR <= 2000101 { print $2 "|" $1 }
  END { for (n = 1; n <= 1000000; n++) print "T99|X" n }' in > export

code=0
"$PROGRAM" divide --job job --out settled \
  --stored export --stored-key '{time}|{meter}' --stored-count 3000099 || code=$?
test "$code" = 1

# Each of those 100 is finished, or else it had seemed untouched.
test -z "$(grep -v 'in export' settled/review.tsv)"
in_export=$(wc -l < settled/review.tsv)
grep -q "^3000000 records: $((2000099 - in_export)) finished" settled/summary.txt
awk 'NR == 1 || NR == 50 || NR > 2000101' in | cmp - settled/remaining

# 3. The next import rejects every hundredth reading. The database has one of those all the same,
# as its export's first row, after a byte-order mark.
mv settled/remaining rest
code=0
"$PROGRAM" watch --job next --input rest --header-lines 1 --input-key '{meter},{time},*' \
  --output log --output-key 'ok {meter} {time}' --rejected-key 'bad {meter} {time}' \
  awk -F, 'NR > 1 { print (NR % 100 ? "ok" : "bad"), $1, $2 > "log" }' rest || code=$?
test "$code" = 1

printf '\357\273\277' > export
awk -F, 'NR == 100 { print $2 "|" $1 }' rest >> export
awk '$1 == "ok" { print $3 "|" $2 }' log >> export

code=0
"$PROGRAM" divide --job next --out retry --retry-rejected \
  --stored export --stored-key '{time}|{meter}' --stored-count 989903 || code=$?
test "$code" = 1

grep -qx 'Rejected, to be tried again: 9998' retry/summary.txt
test "$(cut -f 1,2 retry/review.tsv)" = "$(printf '100\trejected')"
awk 'NR == 1 || (NR > 100 && NR % 100 == 0)' rest | cmp - retry/remaining

# 4. An importer rests at the header, and its log has every reading. It waits for a sample of that.
awk -F, 'NR > 1 { print "ok", $1, $2 }' in > whole
"$PROGRAM" watch --job ahead --input in --header-lines 1 --input-key '{meter},{time},*' \
  --output ahead.log --output-key 'ok {meter} {time}' \
  sh -c 'exec 3< in; read header <&3; mv whole ahead.log
    until grep -q "\"input\":15}" ahead/journal; do sleep 0.1; done; sleep 0.5'

grep -q '^3000000 records: 3000000 finished' ahead/result/summary.txt
grep -q 'seemed not to have read' ahead/result/summary.txt
