#!/bin/sh
# Tries the built program, $PROGRAM, on a real file and on a named pipe.
set -eu

printf '%s\n' 0,100,0,0,0,0,0 1000,200,0,0,0,2,3 1000,5,0,0,0,0,0 2000,300,90,10,60,0,0 > line.csv
printf '%s\n' 0,100.000,100.000,invalid 1000,194.000,147.000,invalid 2000,337.929,265.965,valid \
  > expected
printf '%s\n' "gravfilter: rejected line 3: timestamp 1000 isn't later than 1000" \
  'gravfilter: records=3 gaps=0 invalid=2 rejected=1' > expected_err

code=0
"$PROGRAM" -n 2 -r 1 line.csv > out 2> err || code=$?
test "$code" = 1
diff expected out
diff expected_err err

# A sample from a named pipe is answered while the pipe is still open.
mkfifo meter log
"$PROGRAM" -n 2 -r 1 meter > log 2> err &
exec 4< log 3> meter
head -n 1 line.csv >&3
test "$(timeout 30 head -n 1 <&4)" = "$(head -n 1 expected)"
exec 3>&-
wait $!
