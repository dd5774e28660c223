#!/bin/sh
# Takes the demo through the built program, $PROGRAM, with its ledger in another folder.
set -eu
demo=$(dirname "$0")/../demo
mkdir rights
plays() { "$PROGRAM" --ledger rights/archive.ledger --now '2027-01-08 09:00' "$@"; }

plays init Europe/London
plays load licenses "$demo/licenses.csv"
plays load programs "$demo/programs.csv"
plays load schedule "$demo/schedule.csv"

# Librarians who load at the same time lose nothing, and count nothing twice.
pids=
for line in 2 3 4 5 6 2 3; do
  part=$(mktemp part.XXXXXX)
  sed -n "1p;${line}p" "$demo/log.csv" > "$part"
  plays load log "$part" &
  pids="$pids $!"
done
for pid in $pids; do wait "$pid"; done
plays load log "$demo/log.csv" | grep -qx 'Read 5 transmissions: 0 new.'

code=0
plays check > out || code=$?
[ "$code" = 1 ]
diff - out <<'END'
TIME              CHANNEL  PROGRAM        CLIP             PROBLEM
2027-02-20 20:00  One      The War Years  Victory parade   PA-52 is good only until 2027-01-31
2027-03-06 20:00  One      Sea Wars       Atlantic convoy  no plays left on NR-188
END

plays remaining 'atlantic convoy' > out
diff - out <<'END'
CLIP             LICENSE  CHANNELS  UNTIL       PLAYS  SPENT  LEFT  RESERVED  SPARE  STATUS
Atlantic convoy  NR-101   One; Two  2027-02-28      2      2     0         0      0  used up
Atlantic convoy  NR-188   One       2028-08-31      2      0     2         2      0  all reserved
END
