# Birthday Word Clock

A birthday countdown to leave running in a terminal. It packs all of a year's sentences into one
grid, sharing letters where it can, and lights the ones that say how long remains. On the day, the
child's name lights up down one column. Here the lit letters are in capitals:

    a b o u t w o j · o n l y z o n e z j
    t h r e e r w l · h u n d r e d z m h
    t w e n t y v h · t e n i n e t y v w
    e i g h t y r b · t h i r t y m a k e
    h a p p y b v z · f i f t y f o r t y
    t h i r t e e n · s e v e n t y p p z
    S I X T Y l m r · S E V E N t e e n p
    f o u r t e e n · n i n e t e e n m z
    f i f t e e n z · s i x t e e n t w o
    t w e l v e w d o n e i g h t e e n r
    t h r e e j r e l e v e n f i v e w z
    w e e k s w p m i n u t e S L E E P S
    h o u r s v v j v u n t i l v c a k e
    m o n t h s m w i s h T O r G O w n h
    b w b i r t h d a y b d b w d b w d n

## Running it

    stet build
    tmp/main Olivia 2019-03-14
    tmp/main Olivia 2019-03-14 "only {days} sleep(s) until cake" "today: hip hip hooray"
    tmp/main Olivia 2019-03-14 --phrases phrases.txt --grid 21x16

The grid is 19 columns by 15 rows, unless `--grid` says otherwise (up to 100x100). If no layout is
found, the clock says so, and names a larger grid that works.

| Key | What it does |
|-|-|
| → or Space, ← | Tries another layout, or goes back |
| ↓, ↑ | In the family clock, goes to the next child, or the one before |
| s | Saves this layout as the child's favorite, and remembers the name, date and phrases |
| f | Goes to the favorite |
| b | Previews the birthday |
| t | Tours the whole countdown in under a minute |
| q | Quits |

Favorites are kept in `birthday-clock/favorites.json`, under `$XDG_DATA_HOME` or `~/.local/share`.
One that can't say your phrases, or would light the whole name before the birthday, is set aside.
It stays saved unless you press s, and comes back with phrases that suit it.

The caption has a ★ on the favorite. But while the year of birth or the phrases differ from those
that are remembered for the child, it ends with `· not saved` instead, on any layout.

If the child has been saved or forgotten elsewhere since this clock read the file or last saved
them, s warns you and changes nothing, unless the file already has just what it would save. Press s
again while the warning shows to replace that change. A further change brings a new warning.

## The family
Start each grandchild once, and press s. That child is then in the family, and starting with just
their name and date brings back their phrases, even if they came from a file that's gone. A favorite
from before the clock remembered children still works, and its child joins at the next s.

    tmp/main
    tmp/main --list
    tmp/main --forget Olivia 2019-03-14

With no arguments, the clock shows the child whose birthday is next, counting today, and moves on at
the midnight that ends it. Children who share that birthday take turns of 30 seconds. Any of the
clock's keys holds the child on the screen for a minute. A child whose date or phrases can't be
used, or who has no layout, is named and left out, but stays saved.

`--list` prints the family by next birthday, and then by name. `--forget` removes a child and their
favorite. With no family, the clock exits with 2, as `--forget` does if there's no such child. All
three exit with 1 if the file can't be read, and so does the clock if every child is left out.

## Phrases
With no phrases, the clock has its own. Give yours on the command line, or one on each line of a
file such as [phrases.txt](phrases.txt). You can give `--phrases` more than once, and the files are
used in that order, after any phrases on the command line. Each phrase needs a count, its days, or
both. Those that are true at the same time take turns.

| Write | It's said |
|-|-|
| `{days} sleep(s) to go` | every day until the birthday. `(s)` is dropped when the count is one |
| `about {months} month(s)` | while 28 days or more remain, to the nearest month |
| `about {weeks} week(s)` | while 7 days or more remain, to the nearest week |
| `about {hours} hour(s)` | on the eve until its last hour, to the nearest hour |
| `{minutes} minute(s)` | in the last hour |
| `2-6 days: almost there` | on those days. `7 days:` and `tomorrow:` work too |
| `today: happy birthday` | on the birthday, beside the name |
| `{days} sleep(s) until you are {age}` | as it would be without `{age}`, at ages from 1 to 99 |

`{age}` is the age that the child turns on the birthday that's being counted to, or has just reached
on the day. It's a word by itself, at most once in a phrase, and isn't a count. `(s)` agrees with
the nearest count or age before it, or else with the first one after it.

A count and an age need a word between them, so `{days}, {age} soon` is refused: it would light
SIXTY EIGHT SOON. Punctuation that's dropped isn't a word, but `&` is.

The grid holds every age, so the clock and its favorite carry on from year to year. A phrase with
both a count and an age needs the numbers twice, so expect to be offered a grid of about 22x17,
which still fits an 80x24 window.

There are three limits on what you can write:
- **The grid reads from left to right,** so a phrase is refused if it has a letter of Hebrew, Arabic
  or another script that's written from right to left. A name may have them, since it runs downward.
- **A cell holds one character,** so a name or a phrase is refused if it has a mark that can't fill
  one, as प्रिया and many other Hindi and Thai words do. Accented letters such as ë are fine. So is ❤️
  in a phrase, where the invisible U+FE0F and U+FE0E of an emoji keyboard are ignored.
- **In a file, a line that begins with `#` is a comment,** even `#1 grandson in {days} days`. Give
  such a phrase on the command line, or begin it with its days, as in `1-365 days: #1 grandson`.

## What's proved, and what isn't
A greeting, below, is a sentence that's said on the birthday.

**Proved,** for any name, phrases, grid and time:
- **What remains.** The clock counts to the very next birthday, and treats no other date as the
  birthday. Days are counted by the calendar. In the last 24 hours of the eve, a part of a minute
  counts as a whole one. Only a preview counts from anything but the real time.
- **What's said.** A phrase is said only on its days, at the times in the table above. A count of
  days or minutes is exact, and one of hours, weeks or months is rounded to the nearest. A month is
  a twelfth of 365 days. Each `(s)` agrees with the right number.
- **The age.** `{age}` is the year of the next birthday, which may be today, less the year of birth.
  A preview has the same age. A phrase with `{age}` is said only at ages from 1 to 99. There's
  always a word between a count and an age.
- **There's always something to say.** At any time, one of your phrases or of the clock's own
  applies, and the grid on the screen can say it.
- **Which cells are chosen.** They spell the sentence's words in reading order, with a gap between
  neighboring words. A greeting's words never start or stop right beside the name's column. If a
  grid can say a sentence in that way, the clock finds how. Each word of a greeting also gets a cell
  outside the name's column, if the grid allows it.
- **Which letters are lit.** The chosen letters are lit, and on the birthday so is the name. No
  others are. The border and the confetti are never lit, and never cover a letter.
- **The name is for the birthday.** On any other day, at least one of its letters or digits is dark,
  whether the grid is new or a favorite. For a name with neither, one of its marks is. A preview
  goes by its pretend day. This rests on a check of each grid, below.
- **Who's shown.** Unless a key is holding a child on the screen, the family clock shows one whose
  birthday is soonest, and children who share a birthday each get their 30 seconds on the day. A
  child who's left out doesn't count. The grid and the caption are the same child's, and moving
  between children changes nobody's layout.
- **The grid that's offered** is larger than the one that failed, and the clock starts at that size,
  with the same name and phrases. If none is offered, a try at 100x100 failed too, though a longer
  search might not have.
- **Saving and forgetting.** What a save writes reads back as the same grid, name, date and phrases.
  What `--forget` writes has nothing of that child's. Neither changes what's kept for another child,
  and nothing else changes a file. A save is refused if what's kept for that child is neither what
  the clock expects to find nor what it would save.
- **A favorite that's been loaded.** The clock starts on it if it can say the phrases and keeps the
  name for the birthday, unless you ask for another size. Trying other layouts doesn't replace it.
  Even if it's set aside, f never says that there's no favorite.

**Where the proofs stop:**
- They begin once the name, date, phrases, time zone and favorite have been read. That those are the
  ones that you typed, set or saved is only tested.
- They say that each number is right, and not how a sentence reads. Nothing checks that your
  phrase names the unit that it counts, so `{weeks} days to go` is accepted. Nor does anything check
  a number that you spell out yourself, as in `{days} one {age}`.
- They trust Stet's libraries for the calendar, time zones, JSON, files and the terminal.
- Most of them don't rule out a crash or a hang. None rules out either in the search for a layout.
- The calendar ends with the year 9999. After that year's birthday, the clock stops with a message.

**Checked at run time,** with a proof that no grid skips the check:
- Every grid, new or saved, has the name in its column, in order, with no other letter. It can say
  every sentence of the year, at every age, and no sentence of another day lights the whole name.
- A new layout has the size that was asked for.
- In a new layout, each word of a greeting lights a cell outside the name's column. A favorite is
  shown even if it has a word that doesn't.

**Only tested:**
- Writing each number from 1 to 365 in words, and that the clock's own phrases name the unit that
  they count.
- That a right-to-left letter gets its phrase refused, which is tested for every letter of Unicode.
- That U+FE0F and U+FE0E make no difference to a phrase, and that every file of phrases is used.
- That the true phrases take turns.
- That a clock with no `{age}` has the layouts that it had before there were ages.
- That the search finds layouts. It isn't exhaustive, so it can miss one in a very tight grid.
- That a window with room shows the whole grid, with each letter in its cell. A smaller one gets the
  sentence as text, and is told the size that it needs.
- The messages, the keys, that the caption names the birthday that's counted to, and that a preview
  is marked and ends.
- That the caption's star and its `not saved` tell what s would change.
- That the clock says why a favorite was set aside.
- That a save happens when you press s, and is of the child and the layout on the screen.
- That the clock expects to find what it read or last saved, or else what it's warning you of, and
  that the warning is drawn before s can answer it.
- That the next run loads the favorite, or says that it can't be read.
- That each saved child joins the family clock with their own phrases and favorite, or is named as
  left out.
- The family's order, what `--list` prints, that each key holds a child for a minute, and the exit
  codes.
- That favorites outlast a failing disk, a power cut, and clocks that save or forget at once.
