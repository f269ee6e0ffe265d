#!/bin/sh
# Runs the built program, $PROGRAM, on schedules far larger than anyone writes.
set -eu

studio() {
  echo 'kiln scale=C,max_temp=9999,max_rate=9999'
  echo "controller steps=$1"
  echo 'managed from=20,to=9999,rate=110'
  echo 'free days=mon-sun,from=0:00,to=24:00'
}

# A step for every degree, any of which could be merged with any other.
awk 'BEGIN { for (t = 21; t <= 9999; t++) print "rate=" 100 + t * 7 % 20 ",target=" t ",attended" }' > climb
studio 8 > small
"$PROGRAM" climb --studio small > out
grep -q '^Key in 8 steps' out
grep -Eq '^ +8 +[0-9]+ +9999 ' out

# The slowest rate and the longest hold, until the calendar runs out.
awk 'BEGIN { for (i = 0; i < 2000; i++) print "rate=1,target=9999,hold=9999h\nrate=1,target=20,hold=9999h" }' > endless
studio 9999 > large
code=0
"$PROGRAM" endless --studio large > out 2> err || code=$?
test "$code" = 3
grep -q 'past the year 9999' err

# A record for every other degree, and a climb that has to guess at each of the rest.
studio 8 | grep -v '^managed' > gappy
awk 'BEGIN { for (t = 20; t < 9999; t += 2) print "managed from=" t ",to=" t + 1 ",rate=60" }' >> gappy
"$PROGRAM" climb --studio gappy > out
test "$(grep -c 'so the times allow for 60' out)" = 4989
grep -q 'or up to 166:19 if' out

# One ramp, with a part for every degree of it. Each takes a minute.
awk 'BEGIN { printf "rate=60,target=9999,attended=20"; for (t = 21; t <= 9999; t++) printf "+%d", t }' > watched
TZ=UTC0 "$PROGRAM" watched --studio small --from 2027-01-11T00:00 > out
test "$(grep -c 'Be there for line 1, at' out)" = 9980
grep -q 'at 9999°C: Sun 17 Jan 22:49$' out

# As many steps as a controller can have, and each one's rate is rounded from 104 to 100.
awk 'BEGIN { for (t = 21; t <= 9999; t++) print "rate=104,target=" t; for (i = 0; i < 20; i++) print "rate=104,target=9999" }' > uneven
studio 9999,rate_step=10 > coarse
"$PROGRAM" uneven --studio coarse > out
test "$(grep -Ec '^ *[0-9]+ +100 .*, rounded from 104$' out)" = 9999
grep -q 'runs for 99:48\.' out
