#!/bin/sh
# Runs the built program, $PROGRAM, on a short track.
set -eu

printf 'time,x,y\na,0,0\nb,10,1\nc,20,0\nd,20,30\ne,21,60\n' > track
"$PROGRAM" run track job --within 2
printf 'time,x,y\na,0,0\nc,20,0\ne,21,60\n' | diff - job/simplified.csv

# The program's limits deny nothing that it needs, wherever the track is.
mkdir logs
cp track logs/monday
"$PROGRAM" run logs/monday jobs/monday --within 2 2> errors
diff /dev/null errors

# A pipe can't be resumed, so it's refused without waiting for a writer.
mkfifo pipe
code=0
timeout 10 "$PROGRAM" run pipe piped --within 2 || code=$?
test "$code" = 1
