# Sample phrases. Blank lines are skipped, and so are lines that begin with #.
only {days} sleep(s) to go
about {weeks} week(s) until cake
2-6 days: almost there
tomorrow: tomorrow is the day
{minutes} minute(s) to go

today: happy birthday
today: grandpa loves you
