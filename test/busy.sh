#!/bin/sh
# A message that's hard to work out has to be worked out once, and not once for each program that
# passes it on. This tries each hard message with each way to pass it on. With 20,000 programs, the
# built program, $PROGRAM, has to take seconds, and give A and B the layouts that it does with two.
set -eu

# Prints an inventory with message $1, and $3 programs that each have the lines $2. A % in those
# stands for the program's number, and PAST for the first position after the message.
inventory() {
  awk -v message="$1" -v lines="$2" -v programs="$3" 'BEGIN {
    size = 30008
    for (i = 0; i < 5000; i++) fillers = fillers "F" i " 5\nfiller 1\n"
    rest = message == "stripped" ? "KIND 1\ngroup BODY\nfiller 29999\nend\n" : fillers
    rest = "group REST\n" rest "end\n"
    fields = message == "kept-before" ? rest "N 8\n" : "N 8\n" rest
    print "record A\n" fields "end\nrecord B\n" fields "end\nrecord V\n" fields "end"
    print "record TAG\nKIND 1\nend\nrecord TEXT\nALL 30000\nend\nrecord PART\n" fillers "end"
    print "buffer W " size "\nbuffer X " size "\nbuffer LONG " size + 100

    if (message == "stripped") print "program UNWRAP\nmove A.BODY to W\nmove W to A.REST\nend"
    if (message == "used") print "move B.REST to TEXT"
    if (message ~ /^kept/) print "move B.REST to PART"

    gsub(/PAST/, size + 1, lines)
    count = split(lines, parts, "%")
    for (i = 0; i < programs; i++) {
      if (lines ~ /OWN/) print "record OWN" i "\nfiller " size + i % 50 "\nend"
      print "program P" i
      for (j = 1; j < count; j++) printf "%s%d", parts[j], i
      print parts[count] "\nend"
    }
  }'
}

# Places are numbered as they're found, so their numbers are left out.
layouts() {
  inventory "$@" > in
  timeout 15 "$PROGRAM" in A.N --to 10 > out || { echo "exit code $? for: $*" >&2; exit 1; }
  awk '!/^    / { is_shown = /^  [AB], length/ } is_shown' out | sed 's/\[[0-9]*\]//'
}

for message in stripped spare used kept kept-before; do
  for lines in \
    'move A to W\nmove W to B' \
    'move A to W\nmove W to X\nmove X to W\nmove W to B' \
    'move A to W\noverlay V on W\nmove V to B' \
    'move A to LONG\nmove TAG to LONG(PAST:1)\nmove LONG to B' \
    'move A to LONG\nmove LONG to OWN%\nmove OWN% to B' \
    'move A to OWN%\nmove OWN% to B' \
    'move A.N to B.N\nmove A.REST to W\nmove W to B.REST'
  do
    layouts "$message" "$lines" 2 > few
    layouts "$message" "$lines" 20000 > many
    grep -q '^  B, length' few
    cmp few many || { echo "the layouts differ for: $message $lines"; exit 1; }
  done
done
