#!/bin/sh
# Runs the built program on a real disk, and at the size of a large experiment.
set -eu

expect_line() {
  grep -qxF -- "$2" "$1" || { echo "$1 lacks the line '$2'"; exit 1; }
}

# 1,000 stages of a third of a millisecond, with 2,000 instructions, scanned over 20 values.
{
  echo 'device ttl clock 10 MHz rows 2002'
  echo 'device dac clock 1 MHz rows 20000 delay 7 us'
  echo 'digital shutter on ttl delay 2 ms'
  echo 'analog coil on dac range -10 V to 10 V bits 16'
  echo 'scan wait from 1 ms to 20 ms step 1 ms'
  echo 'stage load for wait'
  for number in $(seq 1000); do
    echo "stage s$number for 1 ms / 3"
    echo '  pulse shutter for 100 us'
    echo "  ramp coil to $((number % 2)) V until end within 50 mV smooth"
  done
} > long.seq
"$PROGRAM" build long.seq --out tables > summary
test "$(wc -l < tables/shots.csv)" -eq 21
test "$(wc -l < tables/shot-020/ttl.table.csv)" -eq 2003  # with the heading
expect_line tables/shot-020/ttl.table.csv 3530000,1
expect_line tables/shot-020/chart.svg '</svg>'

# A conflict stops the build, and leaves the last one as it was.
cp -R tables before
echo '  set coil to 0 V at 1 us' >> long.seq
code=0
"$PROGRAM" build long.seq --out tables 2> errors || code=$?
test "$code" -eq 1
expect_line errors '  long.seq:3006: ramp coil to 0 V until end within 50 mV smooth'
expect_line errors '  long.seq:3007: set coil to 0 V at 1 us'
diff -r before tables

# A ramp of a million steps fills its table exactly.
cat > fine.seq <<'END'
device synth clock 100 MHz rows 1000001
analog knife on synth range 0 Hz to 4294967295 Hz bits 32
stage evaporate for 20 s
  ramp knife from 30 MHz to 10 MHz until end within 10 Hz
END
"$PROGRAM" build fine.seq -o tables > summary
test "$(wc -l < tables/shot-001/synth.table.csv)" -eq 1000002
expect_line tables/shot-001/synth.table.csv 1999998000,10000010
test ! -e tables/shot-002

# A falling calibration of 801 points, from 1 V to 9 V, under a ramp of 20,000 steps and a ramp
# within a percentage.
{
  echo 'device dac clock 10 MHz rows 30000'
  echo 'analog trap on dac range 0 V to 10 V bits 32'
  for number in $(seq 0 800); do
    echo "calibrate trap $((9000 - 10 * number)) mV = $((number * number)) * 10 uW"
  done
  echo 'stage load for 1 s'
  echo '  ramp trap to 6.4 W until end within 160.1 uW'
  echo 'stage evaporate for 6 s'
  echo '  ramp trap to 6.4 uW until end within 1 % exponential 0.4 s'
} > laser.seq
"$PROGRAM" build laser.seq -o tables > summary

# Each step of the second ramp falls by 1.01 / 0.99, and 691 of those make a millionfold.
test "$(wc -l < tables/shot-001/dac.table.csv)" -eq 20693  # with the heading and the last row

# These are the first code above 1 V and the last below 9 V.
awk -F, 'NR > 1 && ($2 < 429496730 || $2 > 3865470565) { exit 1 }' tables/shot-001/dac.table.csv

# 500 parked channels, each left on and with a delay of its own, so each return takes a row.
{
  echo 'device ttl clock 1 MHz rows 1001'
  echo 'scan wait from 10 ms to 50 ms step 10 ms'
  echo 'stage load for wait'
  for number in $(seq 500); do
    echo "digital c$number on ttl delay $number us"
    echo "park c$number"
    echo "  set c$number to on"
  done
} > parked.seq
"$PROGRAM" build parked.seq -o tables > summary
test "$(wc -l < tables/shot-005/ttl.table.csv)" -eq 1002
expect_line tables/shot-005/commands.csv ttl,c500,1502,0,0.05,0.0005,50000
tail -n 1 tables/shot-005/ttl.table.csv | grep -qxE '50500(,0)+'

# The longest scan, stepped and listed, gives one warning for a pulse that changes all through it.
for values in 'from 1 to 100000 step 1' "= $(seq -s, 100000)"; do
  {
    echo 'device d clock 100 kHz rows 9'
    echo 'digital probe on d'
    echo "scan n $values"
    echo 'stage fall for n * 1 us'
    echo 'stage image for 1 ms'
    echo '  pulse probe for 15 us'
  } > scan.seq
  "$PROGRAM" check scan.seq > summary 2> warnings
  test "$(wc -l < summary)" -eq 100001
  test "$(wc -l < warnings)" -eq 2
  expect_line warnings \
    "warning: this pulse's commands are 2 ticks apart with n = 4, but 1 tick apart with n = 5"
done

# One more value is refused, and no folder is made, not even a hidden one.
sed 's/^scan n = /&0,/' scan.seq > longer.seq
mkdir empty
code=0
"$PROGRAM" build longer.seq -o empty/tables 2> errors || code=$?
test "$code" -eq 1
expect_line errors 'error: the scan has 100001 values, but the limit is 100000'
test -z "$(ls -A empty)"
