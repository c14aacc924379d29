#!/bin/sh
# Tests the output and exit codes of the built program, $PROGRAM. It runs in an empty folder.
set -eu

# Runs a command, saves what it prints in the files out and err, and checks its exit code.
expect_exit() {
  expected_code=$1
  shift
  code=0
  "$@" > out 2> err || code=$?
  if [ "$code" != "$expected_code" ]; then
    echo "$*: expected exit code $expected_code, but got $code: $(cat err)"
    exit 1
  fi
}

expect_text() {
  grep -qF -- "$2" "$1" || { echo "expected '$2' in $1, but got: $(cat "$1")"; exit 1; }
}

cat > racks.txt <<'END'
rack A height=4 depth=600
device switch at=1 height=1 depth=300
END
expect_exit 0 "$PROGRAM" check racks.txt
expect_text out 'Rack A'

echo 'device power at=1 height=1 depth=301 side=rear' >> racks.txt
expect_exit 1 "$PROGRAM" check racks.txt
expect_text err "'power' clashes with 'switch'"

expect_exit 2 "$PROGRAM" check missing
expect_text err 'no such file or folder'

# Nobody is reading what draw prints, as after `| head`. It has to save every sheet all the same.
printf 'rack A height=4 depth=600\nrack B height=4 depth=600\n' > racks.txt
mkfifo names
exec 3<> names 4> names 3<&-
code=0
"$PROGRAM" draw racks.txt --out sheets >&4 || code=$?
saved=$(ls sheets | wc -l)
if [ "$code" != 0 ] || [ "$saved" -ne 6 ]; then
  echo "with a closed pipe, draw saved $saved of 6 sheets and exited with $code"
  exit 1
fi

# The inventory has a sheet's name by way of each kind of link. Nothing in job may change.
expect_untouched() {
  before=$(ls -i job; cat racks.txt)
  expect_exit 3 "$PROGRAM" draw "$1" --out "$2"
  expect_text err b-side.svg
  if [ -s out ] || [ "$(ls -i job; cat racks.txt)" != "$before" ]; then
    echo "draw $1 --out $2 saved a sheet, or named one"
    exit 1
  fi
}

mkdir job
ln -s job linked-job
ln -s job/b-side.svg linked.txt
ln racks.txt job/b-side.svg
expect_untouched racks.txt job
expect_untouched linked.txt job
expect_untouched job/b-side.svg linked-job
expect_untouched linked-job/b-side.svg "$PWD/job"
expect_untouched /dev/stdin job < job/b-side.svg

mv job/b-side.svg job/racks.txt
ln -s racks.txt job/b-side.svg
expect_untouched job/racks.txt job
ln -sf ../racks.txt job/b-side.svg
expect_untouched racks.txt job

# A link that has no sheet's name is no obstacle, and neither is an inventory that's piped in.
mv job/b-side.svg job/link.svg
expect_exit 0 "$PROGRAM" draw racks.txt --out job
[ ! -s err ] || { echo "draw complained of a link that isn't a sheet: $(cat err)"; exit 1; }
cat racks.txt | expect_exit 0 "$PROGRAM" draw /dev/stdin --out job

# README.md gives this limit, and the way round it.
expect_exit 2 "$PROGRAM" draw job/link.svg --out job
expect_exit 0 "$PROGRAM" draw job/link.svg --out job/sheets
