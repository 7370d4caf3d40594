#!/bin/sh
# Runs each of the family's commands with 8,736 children: 26 names on each of 336 days. The clock
# looks for a terminal only once every child has a layout, so that complaint means that they do.
set -e

export XDG_DATA_HOME="$PWD/large_family"
mkdir -p "$XDG_DATA_HOME/birthday-clock"
awk 'BEGIN {
  printf "{\"by_child\":{"
  for (i = 0; i < 26 * 336; i++) {
    name = sprintf("%c", 65 + i % 26)
    day = sprintf("%02d-%02d", 1 + int(i / 26) % 12, 1 + int(i / 26 / 12))
    printf "%s\"%s %s\":{\"rows\":[\"GOXHIX%s\"],", (i ? "," : ""), name, day, name
    printf "\"name_column\":6,\"name_row\":0,\"child\":{\"name\":\"%s\",", name
    printf "\"born\":\"2019-%s\",\"phrases\":[\"1-365 days: go\",\"today: hi\"]}}", day
  }
  printf "}}"
}' > "$XDG_DATA_HOME/birthday-clock/favorites.json"

test "$("$PROGRAM" --list | wc -l)" -eq 8736
test "$("$PROGRAM" --forget q 2000-03-14)" = "Forgot q."
test "$("$PROGRAM" --list | wc -l)" -eq 8735

status=0
"$PROGRAM" < /dev/null > family_out.txt 2>&1 || status=$?
cat family_out.txt
test "$status" = 1
grep -q "can't use the terminal" family_out.txt
