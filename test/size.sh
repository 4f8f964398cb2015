#!/bin/sh
# Runs the built program on an office of 100,000 members with a million periods.
set -eu

cat > rules.csv <<'END'
rule,from,to,min_age,max_age,counts_toward,share,months
required,2017-08,,65,,,,120
compulsory,1961-04,,20,59,,,25
employment,1961-04,,20,59,both,1,
END

# Everybody is 59, with 3 compulsory months ahead. Their ten periods overlap, and cover 100 months,
# or 120 for every tenth member. Only the last member has paid for the month that lapses next.
awk 'BEGIN {
  print "member,name,born" > "members.csv"
  print "member,kind,from,to,status"
  for (n = 1; n <= 100000; n++) print n ",会員 " n ",1967-04-02" > "members.csv"
  for (year = 2000; year < 2010; year++) for (n = 1; n <= 100000; n++) {
    to = n % 10 == 1 ? "2009-12" : "2008-04"
    print n ",employment," (year < 2009 ? year : 2000) "-01," to ",confirmed"
  }
  print "100000,employment,2024-12,2024-12,confirmed"
}' > periods.csv

run() { "$PROGRAM" "$@" --rules rules.csv --members members.csv --periods periods.csv --on 2027-01-07; }

start=$(date +%s)
run report > out
echo "the report took $(( $(date +%s) - start )) s"
grep -Eq '^qualified +10000 ' out
grep -Eq '^needs_back_payment +90000 ' out
tail -n 1 out | grep -Eq '^90000 +2027-02-28 +100000 '

run members --csv > out
[ "$(wc -l < out)" -eq 100001 ]

# Everybody else lacks 20 months, and has 3 months ahead and 25 gaps to find them in. The last member
# lacks only 19, and so can start a month later.
start=$(date +%s)
run plans > out
echo "the plans took $(( $(date +%s) - start )) s"
[ "$(wc -l < out)" -eq 90001 ]
sed -n 2p out | grep -Eq '^ +1 +2027-09-30 +10 .* 20 +0 +0 +20 +2027-01-31 +2032-04$'
tail -n 1 out | grep -Eq '^90000 +2027-10-31 +100000 .* 19 +0 +0 +19 +2027-02-28 +2032-04$'

run plan 100000 > out 2> err
[ "$(wc -l < out)" -eq 20 ]

# Output that can't be written is a failure.
if [ -c /dev/full ]; then
  code=0
  run months 1 > /dev/full 2> err || code=$?
  [ "$code" -eq 3 ]
fi
