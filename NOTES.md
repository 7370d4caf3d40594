# Notes

## Open questions about the spec
- **Does "the name's column spells it exactly" mean the whole column?** It's taken to. The column
  has the name in consecutive rows and no other letter. Its other cells hold an ornament, which no
  word crosses.
- **How does a phrase know when it's true?** The spec doesn't say. Here a phrase has a count in it,
  such as `{days}`, or begins with its days, such as `today:`. One with neither is refused, since a
  guess could wish a happy birthday on the wrong day.
- **Is the end of a row a gap?** It's taken to be, as on any word clock.
- **When is a 29 February birthday in other years?** On 28 February.

## Rules that must always hold
1. Every sentence lights its words in reading order, with a gap between neighboring words.
2. The name's column spells the name exactly, and lights up on the birthday and no other day.
3. The clock tells the truth about how long is left.
4. The clock is never lost for words: whatever the time, the grid on the screen can say something.
5. If no layout is found, I'm told so, and the larger grid that I'm offered works.
6. The favorite that I saved comes back just as it was, and saving one never loses another child's.
