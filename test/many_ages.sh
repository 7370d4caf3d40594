#!/bin/sh
# Lays out 10 phrases with both a count and an age, which make 361,000 sentences, in the largest
# grid. The program looks for a terminal only once it has a layout, so that complaint means that it
# found one.
set -e

awk 'BEGIN { for (i = 0; i < 10; i++) print "a" i " b" i " {days} c" i " {age} d" i }' > ages.txt

status=0
XDG_DATA_HOME="$PWD" "$PROGRAM" Olivia 2019-03-14 --phrases ages.txt --grid 100x100 \
  < /dev/null > ages_out.txt 2>&1 || status=$?
cat ages_out.txt
test "$status" = 1
grep -q "can't use the terminal" ages_out.txt
