#!/bin/sh
# Runs the built program, $PROGRAM, on harvests of real size. It starts in an empty folder.
set -eu
top=$PWD

# Begins a check, in an empty folder of its own, so that it can't depend on an earlier one's files.
begin() {
  echo "$1"
  cd "$top"
  rm -rf check
  mkdir check
  cd check
}

# Makes an ordinary harvest, as `scans` and as the catalog `lot`.
pack_harvest() {
  "$PROGRAM" sample --count 500 > scans
  "$PROGRAM" pack scans -o lot
}

# Runs the program, which has to exit with 1. It takes a pattern for the message, and the arguments.
expect_refusal() {
  pattern=$1
  shift
  status=0
  "$PROGRAM" "$@" > printed 2> refusal || status=$?
  test "$status" -eq 1
  test ! -s printed
  grep -q -e "$pattern" refusal
}

# Prints the size of the index, from the summary that `pack` wrote to the file `summary`.
index_size() {
  awk '{ print $NF }' summary
}

# Checks what comes back from `lot` against the file `scans`. It takes a tolerance and thresholds.
check_lot() {
  tolerance=$1
  shift
  "$PROGRAM" unpack lot > decoded
  awk -v tolerance="$tolerance" '
    {
      if ((getline line < "decoded") <= 0 || split(line, back) != NF || back[1] != $1) exit 1
      for (i = 2; i <= NF; i++) if ($i - back[i] > tolerance || back[i] - $i > tolerance) exit 1
    }' scans
  "$PROGRAM" classify scans "$@" > classes
  "$PROGRAM" classify decoded "$@" | cmp - classes
  "$PROGRAM" list lot | tail -n +2 | cut -d ' ' -f 1,2 | cmp - classes
  "$PROGRAM" classify scans --sheet "$@" > grades
  "$PROGRAM" sheet lot | tail -n +2 | cmp - grades
  cut -d ' ' -f 1,5,6 grades > counts
  "$PROGRAM" classify decoded --sheet "$@" | cut -d ' ' -f 1,5,6 | cmp - counts
}

# Packs `scans` as `lot`, and checks it. It takes the same.
round_trip() {
  "$PROGRAM" pack scans -o lot --replace -t "$@"
  check_lot "$@"
}

# Puts a lighter copy in the place of `lot`, and checks it. It takes the same.
lighten_lot() {
  "$PROGRAM" lighten lot -o copy -t "$1"
  mv copy lot
  check_lot "$@"
}

begin 'An ordinary harvest'
"$PROGRAM" sample --count 500 > scans
round_trip 20
test "$(wc -c < lot)" -lt 125000
STET_CORES=1 "$PROGRAM" pack scans -o again
cmp lot again

begin "A summary that can't be printed"
pack_harvest
expect_saved_with_warning() {
  "$PROGRAM" pack scans -o again 2> warning
  cmp lot again
  grep -q 'the catalog was saved' warning
  "$PROGRAM" lighten lot -o copy -t 50 2> warning
  grep -q 'the catalog was saved' warning
  rm again copy
}
expect_saved_with_warning 1< /dev/null
if [ -c /dev/full ]; then expect_saved_with_warning > /dev/full; fi

begin 'A lighter copy, and a copy of that'
pack_harvest
lighten_lot 50
lighten_lot 90

begin "A copy's name that's taken by a folder or a link"
pack_harvest
mkdir folder
ln -s nowhere link
for taken in folder link; do
  expect_refusal 'already exists' lighten lot -o "$taken" -t 100
done
test ! -e nowhere

begin "A catalog's name that's a link, to nothing and then to a catalog"
pack_harvest
ln -s nowhere link
"$PROGRAM" pack scans -o link
cmp nowhere lot
"$PROGRAM" unpack link P0007 | expect_refusal --replace pack - -o link
cmp nowhere lot

begin 'A tolerance that would blur the classes, and the loosest, each packed over a catalog'
pack_harvest
round_trip 400 --round 1 --ring-depth 25 --dimple-depth 50
round_trip 65535

begin "A file that's cut inside its last radius"
pack_harvest
head -c "$(($(wc -c < scans) - 3))" scans > cut
cp lot before
expect_refusal 'line 500: .*no line ending' pack cut -o lot --replace
cmp lot before

begin '10,000 pearls: their size, and their sheet and pairs, filtered'
"$PROGRAM" sample --count 10000 | "$PROGRAM" pack - -o lot > summary

# The catalog may be 15% over what it was before sheets, and its index 20%.
test "$(wc -c < lot)" -le "$((2397942 * 115 / 100))"
test "$(index_size)" -le "$((441161 * 120 / 100))"

"$PROGRAM" sheet lot | awk 'NR > 1 && $3 >= 10.5 && $3 < 12 && $5 <= 2 && $6 <= 1' > passing
set -- --from 10.5 --under 12 --max-rings 2 --max-dimples 1
"$PROGRAM" sheet lot "$@" | tail -n +2 | cmp - passing
"$PROGRAM" pairs lot --same-rings "$@" > pairs
test "$(grep -c circled pairs)" -gt 100
awk '
  NR == FNR { rings[$1] = $5; next }
  !($1 in rings) || !($2 in rings) || rings[$1] != rings[$2] { exit 1 }' passing pairs

begin 'The finest level'
"$PROGRAM" sample --count 2 --level 8 > scans
round_trip 20
lighten_lot 50
test "$("$PROGRAM" model lot P0002 | grep -c '^v ')" -eq 655362
test "$("$PROGRAM" points --level 8 | sort -u | wc -l)" -eq 655362

begin '100,000 pearls: their pairs, also from a download that stalls after the index'
"$PROGRAM" sample --count 100000 --level 2 | "$PROGRAM" pack - -o lot > summary
"$PROGRAM" pairs lot > pairs
test "$(wc -l < pairs)" -gt 45000
test -z "$(awk '{ print $1; print $2 }' pairs | sort | uniq -d)"

mkfifo download
"$PROGRAM" pairs - < download > early &
exec 3> download
head -c "$(index_size)" lot >&3
wait $!
exec 3>&-
cmp pairs early
test "$(head -c "$(index_size)" lot | "$PROGRAM" sheet - | wc -l)" -eq 100001
