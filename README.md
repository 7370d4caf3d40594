# Birthday Word Clock

A birthday countdown to leave running in a terminal. It packs all of a year's sentences into one
grid, sharing letters where it can, and lights the ones that say how long remains. On the day, the
child's name lights up down one column. Here the lit letters are in capitals:

    o n l y a b o u t w o n e l l · v n d
    t h r e e p h u n d r e d v f o r t y
    e i g h t y h a p p y b t w e l v e h
    f i f t e e n i n e t y z t h i r t y
    t w e n t y f i f t y n e l e v e n v
    S I X T Y s e v e n t y r z f i v e h
    S E V E N t e e n t w o n e m a k e z
    t h i r t e e n s i x t e e n · t e n
    f o u r t e e n i n e t e e n · d a l
    t h r e e i g h t e e n l z m · h l b
    d b j m v v j l p m v n h d v · w v b
    b i r t h d a y m i n u t e s · l d v
    w i s h o u r S L E E P S h b · n h m
    w e e k s w u n t i l r v r z · j d d
    m o n t h s c a k e T O z G O · b v w

## Running it

    stet build
    tmp/main Olivia 2019-03-14
    tmp/main Olivia 2019-03-14 "only {days} sleep(s) until cake" "today: hip hip hooray"
    tmp/main Olivia 2019-03-14 --phrases phrases.txt --grid 21x16

The grid is 19 columns by 15 rows, unless `--grid` says otherwise (up to 100x100). If no layout is
found, the clock says so, and names a larger grid that works.

| Key | What it does |
|-|-|
| → or Space, ← | Tries another layout, or goes back |
| s | Saves this layout as the child's favorite, which the clock then starts with |
| f | Goes to the favorite |
| b | Previews the birthday |
| t | Tours the whole countdown in under a minute |
| q | Quits |

Favorites are kept in `birthday-clock/favorites.json`, under `$XDG_DATA_HOME` or `~/.local/share`.

## Phrases
With no phrases, the clock has its own. Give yours on the command line, or one on each line of a
file such as [phrases.txt](phrases.txt). Each needs a count, its days, or both. Those that are true
at the same time take turns.

| Write | It's said |
|-|-|
| `{days} sleep(s) to go` | every day until the birthday. `(s)` is dropped when the count is one |
| `about {months} month(s)` | while 28 days or more remain, to the nearest month |
| `about {weeks} week(s)` | while 7 days or more remain, to the nearest week |
| `about {hours} hour(s)` | on the eve until its last hour, to the nearest hour |
| `{minutes} minute(s)` | in the last hour |
| `2-6 days: almost there` | on those days. `7 days:` and `tomorrow:` work too |
| `today: happy birthday` | on the birthday, beside the name |

## What's proved, and what isn't
**Proved:**
- The cells that are chosen for a sentence spell each of its words, in reading order, and no word
  of it takes the cell on either side of another. A greeting's words never stop or start right
  beside the name's column.
- Given the days or minutes that remain, a count of days or minutes is exact, and any count of
  hours, weeks or months (twelfths of 365 days) is within half of one.
- A suggested grid is larger than the one that failed.

**Checked for every grid,** whether it's new or saved, with a proof that none skips the check:
- The name's column holds the name, in order, and no other letter.
- It can say every sentence on the year's list.

**Only tested:** working out what remains from the date and time zone, writing numbers as words,
that the year's list is complete, that the search finds layouts, that a suggested grid works,
drawing the chosen cells and the name on the screen, the keys, and saving favorites. The search
isn't exhaustive, so it can miss a layout in a very tight grid.
