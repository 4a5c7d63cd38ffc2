#!/bin/sh
# Runs the built program, $PROGRAM, on large inventories, and checks what it finds.
set -eu

expect_count() {
  count=$(grep -c -- "$2" out || true)
  [ "$count" = "$1" ] || { echo "expected $1 lines with '$2', but got $count"; exit 1; }
}

# Prints 100,000 records, each with a file and a slice.
records() {
  awk 'BEGIN {
    for (i = 0; i < 100000; i++) {
      print "record R" i "\nKIND 1\nN 8\nNAME 20\nfiller 6\nBALANCE 9\nend"
      print "file F" i " of R" i "\nslice R" i "(10:20)"
    }
  }'
}

expect_all_widened() {
  "$PROGRAM" in R0.N --to 10 > out
  expect_count 100000 '^    N  *2  *8 -> 10 '
  expect_count 100000 '^  R[0-9]*, length 44$'
  expect_count 100000 ' becomes R[0-9]*(12:20)$'
  expect_count 100000 ': convert to the new layout'
}

# One chain through all of them, listed from its far end.
records > in
awk 'BEGIN { for (i = 99999; i > 0; i--) print "move R" i - 1 " to R" i }' >> in
expect_all_widened

# One buffer that all of them are moved into and out of.
records > in
printf 'record WORK\nfiller 4000\nend\n' >> in
awk 'BEGIN { for (i = 0; i < 100000; i++) print "move R" i " to WORK\nmove WORK to R" i }' >> in
expect_all_widened

# A table that's shifted along by one entry, which takes the number to all 100,000 of them.
printf 'record T\nN 8\nREST 799992\nend\nmove T(1:799992) to T(9:799992)\n' > in
"$PROGRAM" in T.N --to 10 > out
expect_count 1 '^  T, length 800000 -> 1000000$'

# Shifted by half an entry, each copy overlaps the next.
printf 'record T\nN 8\nREST 400000\nend\nmove T(1:400004) to T(5:400004)\n' > in
code=0
"$PROGRAM" in T.N --to 10 > out || code=$?
[ "$code" = 4 ] || { echo "expected exit code 4, but got $code"; exit 1; }
expect_count 100000 '^  T([0-9]*:8) and T([0-9]*:8)$'

# Each record in a chain pads a buffer further than the last did, and the buffer has 50,000 readers.
awk 'BEGIN {
  print "record W\nfiller 50008\nend"
  for (i = 0; i < 50000; i++) {
    print "record R" i "\nN 8\nend\nrecord V" i "\nfiller " 9 + i "\nend"
    print "record S" i "\nX 50008\nend"
    print "move R" i " to V" i "\noverlay V" i " on W\nmove W to S" i
    if (i > 0) print "move R" i - 1 " to R" i
  }
}' > in
"$PROGRAM" in R0.N --to 10 > out
expect_count 50000 '^  S[0-9]*.X gives up S[0-9]*(9:2)'

# A field's width costs nothing.
printf 'record A\nN 1000000000000\nfiller 9000000000000\nend\n' > in
printf 'record B\nfiller 10000000000000\nend\nmove A to B\n' >> in
"$PROGRAM" in A.N --to 2000000000000 > out
expect_count 2 '^  [AB], length 10000000000000$'

# Prints its argument 100,000 times, with a different number for % each time.
repeat() {
  awk -v text="$1" 'BEGIN {
    count = split(text, parts, "%")
    for (i = 0; i < 100000; i++) {
      for (j = 1; j < count; j++) printf "%s%d", parts[j], i
      print parts[count]
    }
  }'
}

with_buffer='record A\nN 8\nNAME 20\nend\nrecord V\nN 8\nend\nbuffer W 28\n'

# One program with 100,000 uses that get the number, and as many that would no longer be cut.
printf "${with_buffer}record NOTE\nTEXT 40\nend\nprogram P\n" > in
repeat 'move A to W\noverlay V on W\nmove NOTE to W' >> in
echo end >> in
"$PROGRAM" in A.N --to 10 > out
expect_count 100000 '^  W@[0-9]*, length 28 -> 30$'
expect_count 100000 ': would no longer be cut at 28 bytes$'
expect_count 1 '^  P: edit at line 15, line 18, .*, line 300012$'

# 100,000 programs, which share one buffer and have another each.
printf "$with_buffer" > in
repeat 'buffer X% 28\nprogram P%\nmove A to W\nmove W to X%\nend' >> in
"$PROGRAM" in A.N --to 10 > out
expect_count 100001 ': lengthen from 28 to 30 bytes, for '
expect_count 100000 '^  P[0-9]*: rebuild$'
"$PROGRAM" in A.N --to 10 --program P99999 > out
expect_count 2 ': lengthen from 28 to 30 bytes, for '
expect_count 1 ': rebuild$'

# A view that's laid over every other use, and has 100,000 views of its own.
printf "$with_buffer" > in
repeat 'record R%\nN 8\nend' >> in
echo 'program P' >> in
repeat 'move A to W\noverlay V on W\noverlay R% on V\nclear W' >> in
echo end >> in
"$PROGRAM" in A.N --to 10 > out
expect_count 100000 '^  R[0-9]*, length 8 -> 10$'

# A program that names 100,000 records, all at the end of one chain through 100,000 that it doesn't.
records > in
awk 'BEGIN { for (i = 1; i < 100000; i++) print "move R" i - 1 " to R" i }' >> in
repeat 'record S%\nN 8\nK 1\nend\nfile G% of S%\nmove R99999.N to S%.N' >> in
echo 'program P' >> in
repeat 'slice S%(9:1)' >> in
echo end >> in
"$PROGRAM" in R0.N --to 10 --program P > out
expect_count 199999 ' by line '
expect_count 99999 'the chain of \[100000\], and then$'
expect_count 100000 '^  [RS][0-9]*, length '
expect_count 100000 ' becomes '
expect_count 100000 ': convert to the new layout'

# A chain of 100,000 views, whose far end is named in each of 100,000 uses. A part of the first view
# is left on an old use, and another view takes turns with it.
printf "${with_buffer}record BOTH\nN 8\nK 1\nend\n" > in
repeat 'record R%\nN 8\nend' >> in
awk 'BEGIN { for (i = 1; i < 100000; i++) print "overlay R" i " on R" i - 1 }' >> in
printf 'overlay R0 on BOTH\nprogram P\nclear W\noverlay BOTH on W\n' >> in
other='clear W\noverlay V on W\nslice V(1:1)'
repeat "clear W\noverlay BOTH.N on W\nslice R99999(1:1)\n$other" >> in
echo end >> in
"$PROGRAM" in A.N --to 10 > out
expect_count 1 ', length '

# One program strips a message's header, and $2 others copy it. The number is never in it.
strip_header() {
  awk -v size="$1" -v programs="$2" 'BEGIN {
    print "record A\nN 8\nend\nrecord MSG\nKIND 1\ngroup BODY\nfiller " size "\nend\nend"
    print "buffer W " size + 1 "\nprogram UNWRAP\nmove MSG.BODY to W\nmove W to MSG\nend"
    for (i = 0; i < programs; i++) print "program P" i "\nmove MSG to W\nmove W to MSG\nend"
  }' > in
  timeout 15 "$PROGRAM" in A.N --to 10 > out
  expect_count 1 '^  \[[0-9]*\] '
  expect_count 1 ', length '
  expect_count 6 '^  none$'
}

strip_header 32000 20000
strip_header 1000000 200

# $2 programs each take a record with $1 fillers through a buffer.
many_fillers() {
  awk -v fillers="$1" -v programs="$2" 'BEGIN {
    for (r = 0; r < 2; r++) {
      print "record " (r ? "B" : "A") "\nN 8"
      for (i = 0; i < fillers; i++) print "F" i " 5\nfiller 1"
      print "end"
    }
    print "buffer W " 8 + 6 * fillers
    for (i = 0; i < programs; i++) print "program P" i "\nmove A to W\nmove W to B\nend"
  }' > in
  timeout 15 "$PROGRAM" in A.N --to 10 > out
  expect_count $(($2 + 2)) ", length $((8 + 6 * $1))\$"
  expect_count "$2" 'gives up spare W@[0-9]*(14:1), gives up spare W@[0-9]*(20:1)$'
}

many_fillers 1000 10000
many_fillers 400 100000
