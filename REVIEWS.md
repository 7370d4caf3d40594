# Reviews

## 7 January 2027, at b6b3856
**No bug was found.** The built program was run in a real terminal, with these:
- **Ages:** 0, 1, 99 and 100, 29 February, `(s)` on either side of a number, punctuation around
  `{age}`, a whole tour, and another year of birth for a saved child.
- **Time:** a midnight that ends one child's birthday and begins one that two share, while the family
  clock ran, and a dozen time zone settings. Memory stayed level over 7 minutes.
- **Layouts:** 43 names, most of them short or made of a number's letters, and 700 random sets of
  phrases. None panicked, and all 160 grids that were offered worked. Also words and names of 100
  and 101 letters, Chinese and Hindi, and windows from 1x1 to 300x100.
- **The saved file:** empty, cut short, doubled, with an unknown field or a repeated child, behind
  links, and saved by eight clocks at once. Nothing was lost. A favorites.json that links out of its
  folder is refused with a message, but a linked folder works.

### For the owner to decide
These were all seen on 7 January 2027, and the worst is first. The owner has since decided 1 and 4,
and README.md gives those rules.
1. **A count and an age can read as one wrong number, even with punctuation between them.**
   `Mia 2019-03-08 "sleeps to go {days}. {age} soon!"` lights SLEEPS TO GO SIXTY EIGHT SOON, with 60
   days left. `Tom 2007-01-12 "you'll be {age}! {days} sleep(s) to go"` lights YOU'LL BE TWENTY FIVE
   SLEEPS TO GO, with 5 left. Both need `--grid 22x17`. They look right as typed and get no warning.
   Should they be refused?
2. **A damaged grid can cost a child their birthday in the family clock.** A child was saved at
   22x17 with `{days} sleep(s) until you are {age}`, and the grid's rows were then damaged. The
   clock tried 19x15, and left the child out. It said so for 15 seconds, and then counted 38 days to
   another child's birthday, though this one's was in 7. Should it use the grid that it offers?
3. **A phrase can name the wrong unit.** `Olivia 2019-03-14 "{weeks} days to go"` lights NINE DAYS
   TO GO, with 66 left. Should it be refused?
4. **Phrases can be dropped without a word.** With `--phrases a.txt --phrases b.txt`, only b.txt's
   are said, or saved by s. And `#1 grandson in {days} days` works on the command line, but in a
   file it's a comment, which only phrases.txt explains.
5. **Many phrases with both `{days}` and `{age}` mean a long, silent wait.** The larger grid was
   offered after 4 s with one such phrase, 12 s with five, and 56 s with twenty. The clock then
   started at that size in 7 s or less.
6. **One refusal gives a misleading reason.** `{days} sleep (s)`, with its stray space, gets
   `can't use the phrase "{days} sleep (s)": it has no letters`.

## 7 January 2027, at 07c5ffa
**No bug was found.** This review looked where the one above didn't:
- **The terminal:** bursts of keys, pasted text, Ctrl, Alt and function keys, Ctrl-Z and a resize
  in a preview, a closed window, pipes, `NO_COLOR`, and other values of `TERM`.
- **Input:** phrase files with other encodings and line ends, or behind links and pipes, odd dates
  and sizes, emoji, Thai, Tamil and Bengali, and 15 spellings of a few names.
- **Time:** the countdown's code, for each half hour of 2027 in 598 time zones, with the birthday 24
  hours ahead. It always agreed with Python's calendar.
- **Layouts:** 13 sets of phrases for each of four names. All fit in 24x18, and any offer came within
  5 s and worked. With no `{age}`, 25 random clocks saved the same bytes as the program at e454767.
- **Saving:** a file that's removed or damaged while the clock runs, control characters and huge
  numbers in it, and odd data folders. Thirty children with `{age}` start in 4 s, and take 600 MB.

### For the owner to decide
These are new, and the worst is first. The owner has since decided 1 to 3, and README.md gives those
rules. NOTES.md names the rule behind 4.
1. **s on a clock that was left running undoes a newer save.** `Olivia 2018-03-14 "1-365 days: nearly
   {age}"` was saved, and the family clock was started. In another window, her year was corrected to
   2019, and saved with a new phrase. The family clock went on lighting NEARLY NINE. Then s there
   said "Saved", and put back 2018 and the old phrase, for later runs too. Should s warn if the
   child was saved again since the clock started?
2. **The star shows even if the year or the phrases aren't saved.** With that 2018 saved,
   `Olivia 2019-03-14` lights NEARLY EIGHT beside "Layout 1 ★", so there seems to be nothing to save.
   The family clock still lights NEARLY NINE. Should the clock say that s is needed?
3. **A red heart gets a phrase refused.** `today: i ❤️ you` gets "the character U+FE0F can't fill a
   cell". An emoji keyboard adds that character, and it can't be seen. 🎂 works, and so does ❤
   without it. Should it be dropped?
4. **A child who shares a birthday may never get one of their greetings.** Four children shared the
   day, with five greetings each. In two full rounds, two of them each missed one, and the pattern
   repeats every two minutes. Should each child's phrases go on from where they stopped?
5. **One child can be saved twice.** `D'Arcy` and `D’Arcy`, with the same date, are two children in
   `--list`. So are `Strauß` and `STRAUSS`, and `İpek` and `ipek`. Should they be one?
6. **A phrase file whose lines end in a carriage return alone is read as one line.** If it begins
   with a comment, the clock uses its own phrases without a word. Windows line ends work.
