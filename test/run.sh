#!/bin/sh
# Tests the output and exit codes of the built program, $PROGRAM. It runs in an empty folder.
set -eu

# Runs a command, saves what it prints in the files out and err, and checks its exit code.
expect_exit() {
  expected_code=$1
  shift
  code=0
  "$@" > out 2> err || code=$?
  if [ "$code" != "$expected_code" ]; then
    echo "$*: expected exit code $expected_code, but got $code: $(cat err)"
    exit 1
  fi
}

expect_text() {
  grep -qF -- "$2" "$1" || { echo "expected '$2' in $1, but got: $(cat "$1")"; exit 1; }
}

printf 'kiln scale=C,max_temp=1260,max_rate=300\ncontroller steps=8\n' > studio
echo 'free days=sat,from=9:00,to=17:00' >> studio
echo 'rate=100,target=600,hold=20' > schedule
expect_exit 0 "$PROGRAM" schedule --studio studio
expect_text out '1        100        600       0:20'

echo 'rate=100,temp=600' > schedule
expect_exit 2 "$PROGRAM" schedule --studio studio
expect_text err 'schedule:1: unknown key "temp"'

expect_exit 0 "$PROGRAM" --help
expect_text out usage

# 12 hours after 20:00 is 09:00 on the morning that the clocks go forward.
cat > studio <<'END'
kiln scale=C,max_temp=1260,max_rate=300
controller steps=8,delay_timer
free days=sun,from=9:00,to=10:00
END
printf 'rate=100,target=1220\nrate=100,target=1220,hold=1h,attended\n' > schedule
export TZ=CET-1CEST,M3.5.0,M10.5.0/3
expect_exit 0 "$PROGRAM" schedule --studio studio --from 2027-03-26T00:00
expect_text out 'Suggested start: Sat 27 Mar 20:00'

if [ -w /dev/full ]; then
  expect_exit 4 sh -c '"$PROGRAM" schedule --studio studio > /dev/full'
fi
