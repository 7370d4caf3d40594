# Notes

## Rules that must always hold
1. Every sentence lights its words in reading order, with a gap between neighboring words.
2. The name's column spells the name exactly, and lights up on the birthday. No grid on the screen,
   new or saved, lights the whole name on any other day. This outranks showing the favorite. A name
   is lit whole once its letters and digits are, whatever its punctuation. One with neither, such as
   `★`, is lit whole once all of its marks are.
3. The clock tells the truth about how long is left, and any age that it lights is the one that the
   child turns on the birthday in the caption.
4. The clock is never lost for words: whatever the time, the grid on the screen can say something.
   A grid holds every age from 1 to 99, so a clock that's left running, and its favorite, outlast
   each birthday.
5. If no layout is found, I'm told so, and the larger grid that I'm offered works.
6. The favorite that I saved comes back just as it was. Nothing of a child's is changed or lost
   unless I save over it or forget that child. That holds if their favorite is set aside, if they're
   left out, and if two clocks save or forget at once.
7. In a new layout, every word of a greeting can be read apart from the name: it lights a cell
   outside the name's column.
8. Left alone, the family clock lights each of its children's names on that child's birthday, and
   never counts to a birthday while another comes sooner.
9. What's on the screen is all one child's: grid, phrases, count and caption.
10. A count and an age are never lit without a word between them.
11. s never replaces a change that another clock made to that child without warning me first, even
    if both save at once.

## Other rules that a user would notice

### The countdown
- The countdown ends at local midnight. It starts again, and the age goes up, at the midnight that
  ends the birthday.
- A 29 February birthday falls on the 28th in other years.
- The date's year only matters to `{age}`. A start by name and date takes the year that's typed,
  even with remembered phrases, and the family clock takes the saved one.
- A preview is marked PREVIEW and ends by itself, or at b or t. While it lasts, rules 2 and 3
  follow its pretend time, except that the age is the real one.

### Phrases
- Each phrase that's true is lit for 8 seconds at a time, whoever is on the screen, so one may fall
  in another child's turn.
- At a time when none of the user's phrases applies, the clock says `{days} day(s) to go`, or on the
  day `happy birthday`.
- A phrase has at most one count, since "two weeks and fourteen days" would be false.
- Punctuation around a phrase's words is dropped, except `# % & / @`, which stand for words. `(s)`
  may be anywhere in a word.
- A phrase with a letter of a right-to-left script is refused for that, before any other mistake in
  it. Such a script's digits and punctuation don't count as letters.
- U+FE0F and U+FE0E are the only characters with no width that a phrase may have, and a name may
  have none. s remembers them as typed, but phrases that differ only by them are the same, and a
  file's line is blank or a comment if it would be without them.

### The grid
- Letters are shown in capitals, with their accents, and cells that no word uses hold consonants.
- The whole column is the name's. It has the name in consecutive rows. Its other cells, and any
  space in the name, hold an ornament, which no word crosses.
- The end of a row is a gap.
- A greeting's longer words may cross the name, and other days' words may use some of its letters.
- The same name, phrases and size always give the same first layout, whatever the child's age.
- If no first layout is found, the program exits with 1. If a later one isn't, the old one stays.

### Messages and the caption
- A mistake in the command line or a phrase exits with 2.
- A message stays for 15 seconds. In a tight window, a long one takes the row of the keys, and if
  that still leaves no room for the grid, the sentence is shown as text meanwhile.
- The caption and `--list` give the name as typed, but with a space for a tab or a line break.
- `not saved` goes by what this clock read or last saved. Phrases differ if their text or order
  does, and the name's case doesn't count. It also shows if the remembered date or phrases can't be
  used.

### Saving
- A child is a name, ignoring case, with a day and month. Saving replaces all that was kept for that
  child: the layout, the name as typed, the full date and the phrases.
- A child who's saved with no phrases has the clock's own. A `--phrases` file with none in it goes
  back to those.
- A favorite is set aside if any of the year's sentences, at any age, would light its whole name
  before the birthday, or if it can't say the current phrases at every age, or can't be read. The
  clock gives the first of those reasons that's true and starts with a new layout, and f gives it
  again.
- If a child's remembered phrases can't be used, a start by name and date says why, and runs with
  the clock's own phrases and a new layout.
- With `--grid` at another size than the favorite's, the clock starts with a new layout of that size.
- A favorite that breaks rule 7 is shown, with no warning. A greeting's word is lit within the name
  there only if the favorite's letters have no other way to say that greeting.
- A file of favorites that can't be read is never overwritten. A value of the wrong kind, such as a
  number in place of the phrases, makes the whole file unreadable.
- Any difference in what's kept for a child is a change that s warns of, even in the name's case. A
  clock that couldn't read the file at the start warns of anything that s finds there for the child.
- A warning ends with its message, which another key may clear. An s that was typed before the
  warning was drawn does nothing.
- A running clock doesn't take up what another saves or forgets, even after warning of it. That
  shows at the next run.

### The family clock
- The turns change on the minute and the half minute, so the first may be short.
- A key's hold lasts its minute even past midnight, but ends if the computer's clock is set back to
  before the key.
- ↑ and ↓ do nothing in a clock that was started with a name and date, and its help leaves them out.
- A child's own message waits until they're on the screen. The one that names those who are left out
  comes first, and ends early at any key that the clock knows.
- A child is also left out if their saved name or date was changed to another child's.
- `--list` shows a child who's left out. One whose name or date can't be used is named on standard
  error instead, and the exit code is still 0.
- A grid that the family clock offers is to be given with that child's name and date.
