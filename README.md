# Birthday Word Clock

A birthday countdown to leave running in a terminal. It packs all of a year's sentences into one
grid, sharing letters where it can, and lights the ones that say how long remains. On the day, the
child's name lights up down one column. Here the lit letters are in capitals:

    a b o u t w o j · o n l y z o n e z j
    t h r e e r w l · h u n d r e d z m h
    t w e n t y v h · t e n i n e t y v w
    e i g h t y r b · t h i r t y m a k e
    h a p p y b v z · f i f t y f o r t y
    t h i r t e e n · s e v e n t y p p z
    S I X T Y l m r · S E V E N t e e n p
    f o u r t e e n · n i n e t e e n m z
    f i f t e e n z · s i x t e e n t w o
    t w e l v e w d o n e i g h t e e n r
    t h r e e j r e l e v e n f i v e w z
    w e e k s w p m i n u t e S L E E P S
    h o u r s v v j v u n t i l v c a k e
    m o n t h s m w i s h T O r G O w n h
    b w b i r t h d a y b d b w d b w d n

## Running it

    stet build
    tmp/main Olivia 2019-03-14
    tmp/main Olivia 2019-03-14 "only {days} sleep(s) until cake" "today: hip hip hooray"
    tmp/main Olivia 2019-03-14 --phrases phrases.txt --grid 21x16

The grid is 19 columns by 15 rows, unless `--grid` says otherwise (up to 100x100). If no layout is
found, the clock says so, and names a larger grid that works.

| Key | What it does |
|-|-|
| → or Space, ← | Tries another layout, or goes back |
| ↓, ↑ | In the family clock, goes to the next child, or the one before |
| s | Saves this layout as the child's favorite, and remembers the name, date and phrases |
| f | Goes to the favorite |
| b | Previews the birthday |
| t | Tours the whole countdown in under a minute |
| q | Quits |

Favorites are kept in `birthday-clock/favorites.json`, under `$XDG_DATA_HOME` or `~/.local/share`.
One that can't say your phrases, or would light the whole name before the birthday, is set aside.
It stays saved unless you press s, and comes back with phrases that suit it.

## The family
Start each grandchild once, and press s. That child is then in the family, and starting with just
their name and date brings back their phrases, even if they came from a file that's gone. A favorite
from before the clock remembered children still works, and its child joins at the next s.

    tmp/main
    tmp/main --list
    tmp/main --forget Olivia 2019-03-14

With no arguments, the clock shows the child whose birthday is next, counting today, and moves on at
the midnight that ends it. Children who share that birthday take turns of 30 seconds. Any of the
clock's keys holds the child on the screen for a minute. A child whose date or phrases can't be
used, or who has no layout, is named and left out, but stays saved.

`--list` prints the family by next birthday, and then by name. `--forget` removes a child and their
favorite. With no family, the clock exits with 2, as `--forget` does if there's no such child. All
three exit with 1 if the file can't be read, and so does the clock if every child is left out.

## Phrases
With no phrases, the clock has its own. Give yours on the command line, or one on each line of a
file such as [phrases.txt](phrases.txt). Each needs a count, its days, or both. Those that are true
at the same time take turns.

| Write | It's said |
|-|-|
| `{days} sleep(s) to go` | every day until the birthday. `(s)` is dropped when the count is one |
| `about {months} month(s)` | while 28 days or more remain, to the nearest month |
| `about {weeks} week(s)` | while 7 days or more remain, to the nearest week |
| `about {hours} hour(s)` | on the eve until its last hour, to the nearest hour |
| `{minutes} minute(s)` | in the last hour |
| `2-6 days: almost there` | on those days. `7 days:` and `tomorrow:` work too |
| `today: happy birthday` | on the birthday, beside the name |
| `{days} sleep(s) until you are {age}` | as it would be without `{age}`, at ages from 1 to 99 |

`{age}` is the age that the child turns on the birthday that's being counted to, or has just reached
on the day. It's a word by itself, at most once in a phrase, and isn't a count. `(s)` agrees with
the nearest count or age before it, or else with the first one after it.

The grid holds every age, so the clock and its favorite carry on from year to year. A phrase with
both a count and an age needs the numbers twice, so expect to be offered a grid of about 22x17,
which still fits an 80x24 window.

There are two limits on what you can write:
- **The grid reads from left to right,** so a phrase is refused if it has a letter of Hebrew, Arabic
  or another script that's written from right to left. A name may have them, since it runs downward.
- **A cell holds one character,** so a name or a phrase is refused if it has a mark that can't fill
  one, as प्रिया and many other Hindi and Thai words do. Accented letters such as ë are fine.

## What's proved, and what isn't
**Proved,** for any name, phrases, grid and time:
- **What remains.** The clock counts to the very next birthday, and it's the day on that date and no
  other. Days are the calendar's, and in the eve's last 24 hours a part of a minute counts as a
  whole one. Only a preview counts from anything but the real time.
- **What's said.** A phrase is true on its days, at the times in the table above, and at no other.
  Its numbers are the count and the age, and each `(s)` agrees with the right one. A count of days
  or minutes is exact, and one of hours, weeks or months (twelfths of 365 days) is within half of
  one. Writing a number in words is only tested, for all 365 of them.
- **The age.** `{age}` is the next birthday's year less the year of birth, counting today, even in a
  preview. Unless that's from 1 to 99, its phrase isn't said. That the year of birth is the one that
  you typed or saved, and that the caption names that birthday, are only tested.
- **There's always something to say.** At any time, in any year, there's a sentence from a phrase
  that's true then, and the grid on the screen can say it.
- **Which cells are chosen.** They spell each of the sentence's words, in reading order, and no word
  of it takes the cell on either side of another. A greeting's words never stop or start right
  beside the name's column. If a grid has a way to say a sentence like that, one is found. Each
  word of a greeting gets a cell outside that column, unless the grid has no such way to say it.
- **Which letters are lit.** Each cell of the face is drawn once, in its place, and each letter as
  itself. A letter is lit just if it was chosen, or it's in the name and this is the birthday. The
  border and the confetti are never lit, and aren't drawn over the letters.
- **The name is for the birthday.** On any other day, some letter or digit of it is dark, or some
  mark if it has neither, whether the grid is new or a favorite. That rests on a check of each grid,
  below. A preview goes by its pretend day.
- **Who's shown.** When no key is holding a child, no other child in the clock has a sooner birthday
  than the one who's shown. On a birthday, that's always a child who has it, and each of those has
  30 seconds in every round of turns. The face and the caption are drawn for the same child, and
  moving between children changes nobody's layout.
- **The grid that's offered** is larger than the one that failed, and the clock starts at that size,
  with the same name and phrases. If none is offered, a try at 100x100 failed too, though a longer
  search might not have.
- **Favorites.** What a save writes reads back as the same grid, name, date and phrases. What
  `--forget` writes has nothing of that child's. After either, all that's kept for every other child
  reads back as it did. The clock starts on a favorite that can say the phrases and keeps the name
  for the birthday, unless another size is asked for, and trying other layouts doesn't change it. If
  a favorite was found, or couldn't be read, the clock never says that there's none. Nothing but
  saving and forgetting changes a file.

**Where the proofs stop:**
- They trust Stet's libraries for the calendar, time zones, JSON, files and the terminal. So the
  face's proof ends at what it asks to have drawn, and the favorites' ends at the file's bytes.
- Most of them speak of calls that return. None says that the search ends, or never panics.
- The calendar ends with the year 9999. After that year's birthday, the clock stops with a message.

**Checked at run time,** with a proof that no grid skips the check:
- Every grid, new or saved, has the name in its column, in order, with no other letter. It can say
  every sentence of the year, at every age, and no sentence of another day lights the whole name.
- A new layout has the size that was asked for.
- In a new layout, each word of a greeting lights a cell outside the name's column. A favorite is
  shown even if it has a word that doesn't.

**Only tested:**
- Reading the command line, names and phrases, and that the clock's own phrases name the unit that
  they count. Nothing checks that yours do.
- That a right-to-left letter gets its phrase refused, which is tested for every letter of Unicode.
- That the true phrases take turns.
- That a clock with no `{age}` has the layouts that it had before there were ages.
- That the search finds layouts. It isn't exhaustive, so it can miss one in a very tight grid.
- That a window with room shows the face, and that only a smaller one is told to grow. That one gets
  the sentence as text.
- The caption, the messages, the keys, and that a preview is marked and ends.
- That the clock says why a favorite was set aside.
- That `s` saves the child and the layout on the screen, and the next run loads them or says that it
  can't.
- That each saved child joins the family clock with their own phrases and favorite, or is named as
  left out.
- The family's order, what `--list` prints, that each key holds a child for a minute, and the exit
  codes.
- That favorites outlast a failing disk, a power cut, and clocks that save or forget at once.
