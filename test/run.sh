#!/bin/sh
# Tests the output and exit codes of the built program, $PROGRAM. It runs in an empty folder.
set -eu

# Runs a command, saves what it prints in the files out and err, and checks its exit code.
expect_exit() {
  expected_code=$1
  shift
  code=0
  "$@" > out 2> err || code=$?
  if [ "$code" != "$expected_code" ]; then
    echo "$*: expected exit code $expected_code, but got $code: $(cat err)"
    exit 1
  fi
}

expect_text() {
  grep -qF -- "$2" "$1" || { echo "expected '$2' in $1, but got: $(cat "$1")"; exit 1; }
}

cat > chairs.csv <<'END'
station,stop,restart
Cutting,2%,25%
Sanding,5%,20%
Assembly,1%,50%
Finishing,3%,30%
END

expect_exit 0 "$PROGRAM" chairs.csv --room 6
cat > expected <<'END'
Best placement: Cutting [2] Sanding [3] Assembly [1] Finishing
Output: 0.745637 carts a period
Best repair improvement: Sanding, +0.013668 carts a period

Each station's time, with the best placement
Station    Working  Broken  Blocked  Starved
Cutting     74.56%   5.97%   19.47%    0.00%
Sanding     74.56%  18.64%    3.23%    3.57%
Assembly    74.56%   1.49%    5.62%   18.33%
Finishing   74.56%   7.46%    0.00%   17.98%
END
head -n 10 out | diff expected -

expect_exit 0 "$PROGRAM" chairs.csv --room 6 --today 2+2+2
cat > expected <<'END'
Best placement: Cutting [2] Sanding [3] Assembly [1] Finishing
Output: 0.745637 carts a period
Today's placement: 2+2+2, 0.745265 carts a period
Gain from moving: +0.000372 carts a period
Best repair improvement: Sanding, +0.013668 carts a period
END
head -n 5 out | diff expected -

for today in '' ' 2+2+2' '2 + 2 + 2'; do
  expect_exit 2 "$PROGRAM" chairs.csv --room 6 --today "$today"
  expect_text err --today
done

# These are the longest numbers allowed. The sander is as likely to stop as to restart.
longest="3,$(printf '%04999d' 7)E-999%"
printf 'station;stop;restart\nCutting;0;1\nSanding;%s;%s\nFinishing;0;1\n' \
  "$longest" "$longest" > longest.csv
expect_exit 0 "$PROGRAM" longest.csv --room 1 --exact --repair-cut "$longest"
grep -qx 'Output = 1/2' out

# With commas and no quotes, a number that long is two cells, and is noted.
printf 'station,stop,restart,notes\nCutting,0,1,\nSanding,0,%s,1/2\nFinishing,0,1,\n' \
  "$(printf '%04999d' 7)E-999%" > longest.csv
expect_exit 0 "$PROGRAM" longest.csv --room 1
expect_text err 'line 3: a number with a decimal comma has to be quoted'

# This speed is as long as those, and a hair over a half.
printf 'station;stop;restart;speed\nCutting;0;1;1\nSanding;%s;%s;%s\nFinishing;0;1;1\n' \
  "$longest" "$longest" "0,5$(printf '%04998d' 1)" > longest.csv
expect_exit 0 "$PROGRAM" longest.csv --room 1 --speeds --speed-cut "$longest"
grep -qx 'Output: 0.250000 carts a period' out

sed -e '1s/$/,speed/' -e '/Assembly/s|$|,4/6|' -e '/%$/s/$/,1/' chairs.csv > slow_assembly.csv
expect_exit 0 "$PROGRAM" slow_assembly.csv --room 6 --speeds
cat > expected <<'END'
Best placement: Cutting [0] Sanding [5] Assembly [1] Finishing
Output: 0.597958 carts a period
Best repair improvement: Sanding, +0.006009 carts a period
Best speed improvement: Assembly, +0.047908 carts a period
Bottleneck: Assembly, 0.653595 carts a period on its own
END
head -n 5 out | diff expected -

expect_exit 1 "$PROGRAM" missing.csv --room 1
expect_text err 'no such file or folder'

expect_exit 2 "$PROGRAM" chairs.csv
expect_text err --room

# The report can't be written if standard output is closed, or if the disk is full.
expect_exit 3 sh -c '"$PROGRAM" chairs.csv --room 1 >&-'
expect_text err 'carts: the report is incomplete'
if [ -c /dev/full ]; then
  expect_exit 3 sh -c '"$PROGRAM" chairs.csv --room 1 > /dev/full'
  expect_text err 'the disk is full'
fi

expect_exit 0 "$PROGRAM" --help
expect_text out usage
