# Notes

## Open questions about the spec
- **Do two phrases differ if only a U+FE0F or U+FE0E does?** They're taken not to, since a phrase is
  treated as if it had none. So the star shows, though s would remember the new text.

## Rules that must always hold
1. Every sentence lights its words in reading order, with a gap between neighboring words.
2. The name's column spells the name exactly, and lights up on the birthday. No grid on the screen,
   new or saved, lights the whole name on any other day. This outranks showing the favorite. A name is
   lit whole once its letters and digits are, whatever its punctuation.
3. The clock tells the truth about how long is left.
4. The clock is never lost for words: whatever the time, the grid on the screen can say something.
5. If no layout is found, I'm told so, and the larger grid that I'm offered works.
6. The favorite that I saved comes back just as it was. One that's set aside, or whose child is left
   out, is never changed or lost, unless I save over it or forget that child.
7. In a new layout, every word of a greeting can be read apart from the name: it lights a cell
   outside the name's column.
8. Left alone, the family clock lights each of its children's names on that child's birthday, and
   never counts to a birthday while another comes sooner.
9. What's on the screen is all one child's: grid, phrases, count and caption.
10. Saving or forgetting one child never changes or loses anything of another's, even if two clocks
    do it at once.
11. Any age that the clock lights is the one that the child turns on the birthday in the caption.
12. A count and an age are never lit without a word between them.
13. s never replaces a change that another clock made to that child without warning me first, even
    if both save at once.
14. A grid holds every age from 1 to 99, so a clock that's left running, and its favorite, outlast
    each birthday.

## Other rules that a user would notice
- The whole column is the name's. It has the name in consecutive rows, and its other cells hold an
  ornament, which no word crosses.
- The end of a row is a gap.
- A phrase says when it's true, by a count such as `{days}` or a start such as `today:`. One with
  neither is refused.
- A 29 February birthday falls on the 28th in other years.
- The countdown ends at local midnight, and starts again the day after. The date's year only
  matters to `{age}`.
- A start by name and date takes the age from the year that's typed, even with remembered phrases.
  The family clock takes it from the saved year.
- The age goes up at the midnight that ends the birthday, and the grid stays the same.
- Days are counted by the calendar. A part of a minute counts as a whole one.
- Each phrase that's true is lit for 8 seconds at a time.
- At a time when none of the user's phrases applies, the clock says `{days} day(s) to go`, or on the
  day `happy birthday`.
- A phrase has at most one count, since "two weeks and fourteen days" would be false. `{age}` isn't
  a count.
- Letters are shown in capitals, with their accents. A space in a name is shown as the ornament. A
  character with no width of its own is refused, except U+FE0F and U+FE0E in a phrase. s remembers
  those as typed, but a file's line is blank or a comment if it would be without them.
- A phrase with a letter of a right-to-left script is refused for that, before any other mistake in
  it. Such a script's digits and punctuation don't count as letters.
- Punctuation around a phrase's words is dropped, except `# % & / @`, which stand for words. `(s)`
  may be anywhere in a word.
- What comes before a phrase's first colon has to be its days, so `sleeps left: {days}` is refused.
- A greeting's longer words may cross the name, and other days' words may use some of its letters.
- A name with no letter or digit, such as `★`, is lit whole once all of its marks are.
- A favorite that breaks rule 7 is still shown, with no warning. A greeting's word is lit within the
  name there only if the favorite's letters have no other way to say that greeting.
- Cells that no word uses are filled with consonants.
- The same name, phrases and size always give the same first layout, whatever the child's age.
- A preview is marked PREVIEW and ends by itself, or at b or t. While it lasts, rules 2 and 3
  follow its pretend time.
- A window that's too small for the grid gets the sentence as text, and the size that it needs.
- A message stays for 15 seconds. In a tight window, a long one takes the row of the keys, and if
  that still leaves no room for the grid, the sentence is shown as text meanwhile.
- A child is a name, ignoring case, with a day and month. Saving replaces all that was kept for that
  child: the layout, the name as typed, the full date and the phrases.
- A child who's saved with no phrases has the clock's own. A `--phrases` file with none in it goes
  back to those.
- If a child's remembered phrases can't be used, a start by name and date says why, and runs with
  the clock's own phrases and a new layout. Nothing saved changes unless s is pressed.
- `--list` shows a child who's left out of the family clock. One whose name or date can't be used is
  named on standard error instead, and the exit code is still 0.
- The caption and `--list` give the name as typed, but with a space for a tab or a line break.
- A favorite is set aside if any of the year's sentences, at any age, would light its whole name
  before the birthday, or if it can't say the current phrases at every age, or can't be read. The
  clock gives the first of those reasons that's true and starts with a new layout, and f gives it
  again.
- A file of favorites that can't be read is never overwritten. A value of the wrong kind, such as a
  number in place of the phrases, makes the whole file unreadable.
- A running clock doesn't take up what another saves or forgets, even after warning of it. That
  shows at the next run.
- Any difference in what's kept for a child is a change, even in the name's case. A clock that
  couldn't read the file at the start warns of anything that s finds there for the child.
- `not saved` goes by what this clock read or last saved. Phrases differ if their text or order
  does, and the name's case doesn't count. It also shows if the remembered date or phrases can't be
  used.
- A warning ends with its message, which another key may clear. An s that was typed before the
  warning was drawn does nothing.
- With `--grid` at another size than the favorite's, the clock starts with a new layout of that size.
- If no first layout is found, the program exits with 1. If a later one isn't, the old one stays.
  A mistake in the command line or a phrase exits with 2.
- The family's turns change on the minute and the half minute, so the first may be short. Phrases
  keep their own time, whoever is on the screen, so one may fall in another child's turn.
- A key's hold lasts its minute even past midnight, but ends if the computer's clock is set back to
  before the key.
- ↑ and ↓ do nothing in a clock that was started with a name and date, and its help leaves them out.
- A child's own message waits until they're on the screen. The one that names those who are left out
  comes first, and ends early at any key that the clock knows.
- A child is also left out if their saved name or date was changed to another child's.
- A grid that the family clock offers is to be given with that child's name and date.
