# Birthday Word Clock

This is a countdown to a grandchild's birthday, for leaving on the kitchen computer. It packs all of
a year's sentences into one grid of letters in a terminal, and lights the ones that say how long
remains. On the day, the child's name lights up down one column. Here is Olivia's clock with 67
sleeps to go, with the lit letters in capitals:

    a b o u t w o j · o n l y z o n e z j
    t h r e e r w l · h u n d r e d z m h
    t w e n t y v h · t e n i n e t y v w
    e i g h t y r b · t h i r t y m a k e
    h a p p y b v z · f i f t y f o r t y
    t h i r t e e n · s e v e n t y p p z
    S I X T Y l m r · S E V E N t e e n p
    f o u r t e e n · n i n e t e e n m z
    f i f t e e n z · s i x t e e n t w o
    t w e l v e w d o n e i g h t e e n r
    t h r e e j r e l e v e n f i v e w z
    w e e k s w p m i n u t e S L E E P S
    h o u r s v v j v u n t i l v c a k e
    m o n t h s m w i s h T O r G O w n h
    b w b i r t h d a y b d b w d b w d n

## Getting started
Build the clock in this folder, and start it with a child's name and date of birth. A window of
80x24 is large enough.

    stet build
    tmp/main Olivia 2019-03-14

Press → to try other layouts. When you like one, press s to save it, and then q to quit. Do the same
for each grandchild. This one has phrases of his own:

    tmp/main Noah 2021-06-20 "only {days} sleep(s) until cake" "today: hip hip hooray"

Each child whom you've saved is now in the family. Start the family clock, and leave it running. It
shows whoever's birthday is next, so you needn't touch it again.

    tmp/main

| Key | What it does |
|-|-|
| → or Space, ← | It tries another layout, or goes back. |
| ↓, ↑ | In the family clock, it goes to the next child, or the one before. |
| s | It saves this layout as the child's favorite, with their name, date and phrases. |
| f | It goes to the favorite. |
| b | It previews the birthday. |
| t | It tours the whole countdown in under a minute. |
| q | It quits. |

The grid has 19 columns and 15 rows, unless you ask for another size, up to 100x100, as in
`--grid 21x16`. If no layout is found, the clock says so, and names a larger grid that works. If the
window is too small for the grid, the clock shows the sentence as text, and says what size it needs.

## The family
The family clock shows the child whose birthday is next, or is today, and moves on at the midnight
that ends it. Children who share that birthday take turns of 30 seconds. Any of the clock's keys
holds the child on the screen for a minute, and moving between children changes nobody's layout. A
child whose date or phrases can't be used, or who has no layout, is named and left out, but stays
saved.

    tmp/main --list
    tmp/main --forget Noah 2021-06-20

`--list` prints the family by next birthday, and then by name. `--forget` removes a child and their
favorite. With no family, the clock exits with 2, as `--forget` does if there's no such child. All
three exit with 1 if the saved file can't be read, and so does the clock if every child is left out.

## What's saved
The family is kept in `birthday-clock/favorites.json`, under `$XDG_DATA_HOME` or `~/.local/share`.
Starting a saved child with just their name and date brings back their favorite and their phrases,
even if those came from a file that's gone. If the file has only a layout for a child, that still
works, and the child joins the family at the next s.

A favorite that can't say your phrases, or would light the whole name before the birthday, is set
aside. It stays saved unless you press s, and comes back with phrases that suit it.

The caption has a ★ on the favorite. But while the year of birth or the phrases differ from those
that are saved for the child, it ends with `· not saved` instead, on any layout.

If the child has been saved or forgotten elsewhere since this clock read the file or last saved
them, s warns you and changes nothing, unless the file already has just what it would save. Press s
again while the warning shows to replace that change. A further change brings a new warning.

## Phrases
With no phrases, the clock has its own. Give yours on the command line, or one on each line of a
file such as [phrases.txt](phrases.txt):

    tmp/main Olivia 2019-03-14 --phrases phrases.txt --grid 21x16

You can give `--phrases` more than once, and the files are used in that order, after any phrases on
the command line. Each phrase needs a count, its days, or both. Those that are true at the same time
take turns.

| Write | It's said |
|-|-|
| `{days} sleep(s) to go` | every day until the birthday. `(s)` is dropped when the count is one |
| `about {months} month(s)` | while 28 days or more remain, to the nearest month |
| `about {weeks} week(s)` | while 7 days or more remain, to the nearest week |
| `about {hours} hour(s)` | on the eve until its last hour, to the nearest hour |
| `{minutes} minute(s)` | in the last hour |
| `2-6 days: almost there` | on those days. `7 days:` and `tomorrow:` work too |
| `today: happy birthday` | on the birthday, beside the name |
| `{days} sleep(s) until you are {age}` | as it would be without `{age}`, at ages from 1 to 99 |

Days are counted by the calendar, a month is a twelfth of 365 days, and a part of a minute counts as
a whole one.

`{age}` is the age that the child turns on the birthday that's being counted to, or has just reached
on the day. It's a word by itself, at most once in a phrase, and isn't a count. `(s)` agrees with
the nearest count or age before it, or else with the first one after it.

A count and an age need a word between them, so `{days}, {age} soon` is refused: it would light
SIXTY EIGHT SOON. Punctuation that's dropped isn't a word, but `&` is.

The grid holds every age, so the clock and its favorite carry on from year to year. A phrase with
both a count and an age needs the numbers twice, so expect to be offered a grid of about 22x17,
which still fits an 80x24 window.

## Limits
These limit what you can write:
- A phrase with a colon must begin with its days, so `sleeps left: {days}` is refused. `(s)` must be
  joined to its word.
- The grid reads from left to right, so a phrase is refused if it has a letter of Hebrew, Arabic or
  another script that's written from right to left. A name may have them, since it runs downward.
- A cell holds one character, so a name or a phrase is refused if it has a mark that can't fill one,
  as प्रिया and many other Hindi and Thai words do. Accented letters such as ë are fine. So is ❤️ in
  a phrase, where the invisible U+FE0F and U+FE0E of an emoji keyboard are ignored.
- In a file, a line that begins with `#` is a comment, even `#1 grandson in {days} days`. Give such
  a phrase on the command line, or begin it with its days, as in `1-365 days: #1 grandson`.
- A file whose lines end in a carriage return alone is read as one line.

These may surprise you:
- The clock doesn't check what your words mean, so it accepts `{weeks} days to go`, and a number
  that you spell out yourself, as in `{days} one {age}`.
- With several phrases that have both a count and an age, the offer of a larger grid can take many
  seconds.
- A child whose saved grid is damaged, and whose phrases need more than 19x15, is left out of the
  family clock.
- When several children share a birthday and have many greetings, one of those greetings may never
  be shown.
- D'Arcy and D’Arcy are two children, because their apostrophes differ.
- The calendar ends with the year 9999. After that year's birthday, the clock stops with a message.

## What's proved, and what's only tested
`stet prove` checks the proofs, and `stet test --scripts` runs the tests. A greeting, here, is a
sentence that's said on the birthday.

**These are proved** for any name, phrases, grid and time:
- **The numbers are right.** Outside a preview, the clock counts to the very next birthday. Each
  phrase is said only at the times in the table above, and its count, its age and each `(s)` are as
  described there. There's always a word between a count and an age.
- **There's always something to say,** and the grid on the screen can say it.
- **The right letters are lit.** They spell the sentence in reading order, with a gap between words,
  and a greeting's words never start or stop right beside the name. On the birthday the name is lit
  too. Nothing else is lit, and nothing covers a letter.
- **The right child is shown.** Unless a key is holding a child, the family clock shows one whose
  birthday is soonest, of those who aren't left out. Children who share a birthday each get their
  turn on the day. The grid and the caption are the same child's.
- **A grid that's offered works** for the same name and phrases, and is larger than the one that
  failed.
- **A save reads back** as the same grid, name, date and phrases, and `--forget` leaves nothing of
  that child's. Neither changes another child, and nothing else changes a file.
- **A save is refused if it would replace something unexpected.** The clock expects only what it
  read or last saved, or else the change that it's warning you of.
- **The clock starts on a favorite that it has loaded,** unless that has to be set aside or you ask
  for another size. Trying other layouts doesn't replace it.

**These are checked for each grid as the clock runs,** and it's proved that no grid skips the check:
- The name is in its column, and the grid can say every sentence of the year, at every age.
- No sentence lights the whole name, except on the birthday or in its preview.
- A new layout has the size that was asked for, and each word of its greetings has a cell outside
  the name's column.

**These are only tested:**
- The name, date, phrases, time zone and favorite that the clock uses are the ones that you typed,
  set or saved, and each saved child joins the family clock or is named as left out.
- Numbers are spelled correctly, the clock's own phrases name the unit that they count, and the true
  phrases take turns.
- The search finds layouts. It isn't exhaustive, so it can miss one in a very tight grid.
- A window with room shows the whole grid, and the keys, previews, messages, caption, `--list` and
  exit codes are as described.
- s saves the child and the layout on the screen, and passes on what the clock expects to find. Its
  warning is drawn before another s can answer it.
- Favorites outlast a failing disk, a power cut, and clocks that save or forget at once.

The proofs trust Stet's libraries for the calendar, time zones, JSON, files and the terminal. Most
of them don't rule out a crash or a hang, and none does so in the search for a layout.

[NOTES.md](NOTES.md) has the finer rules, and [AGENTS.md](AGENTS.md) has a map of the code.
