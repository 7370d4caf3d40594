#!/bin/sh
# Lays out 200 phrases, which make 73,000 sentences, in the largest grid. The program looks for a
# terminal only once it has a layout, so that complaint means that it found one.
set -e

awk 'BEGIN { for (i = 0; i < 200; i++) print "a" i " b" i " {days} c" i " d" i }' > phrases.txt

status=0
XDG_DATA_HOME="$PWD" "$PROGRAM" Olivia 2019-03-14 --phrases phrases.txt --grid 100x100 \
  < /dev/null > out.txt 2>&1 || status=$?
cat out.txt
test "$status" = 1
grep -q "can't use the terminal" out.txt
