fn said(line: Str, left: Remaining) -> Text? {
  parse(line).say(left).map(sentence => sentence.text())
}

test "a count is written out, and its noun agrees with it" {
  expect said(`Only {days} sleep(s) to go!`, :days(21)) == "ONLY TWENTY ONE SLEEPS TO GO"
  expect said(`Only {days} sleep(s) to go!`, :eve(5)) == "ONLY ONE SLEEP TO GO"
  expect said(`WEEK(S) LEFT, {WEEKS}.`, :days(14)) == "WEEKS LEFT TWO"
}

test "a word processor's punctuation is dropped, and doesn't hide a count or an (s)" {
  line = each(`{days} sleep(s)…`, `“{days} sleep(s)”`, `({days} sleep(s))`, `¡{days} — sleep(s)!`)
  expect said(line, :days(2)) == "TWO SLEEPS"
}

test "(s) agrees with the count even if the word goes on after it" {
  expect said(`{days} sleep(s)🎂`, :days(2)) == "TWO SLEEPS🎂"
  expect said(`{days} day(s)-to-go`, :days(1)) == "ONE DAY-TO-GO"
}

test "punctuation inside a word stays, and so does a sign that stands for one" {
  expect said("today: it's Tag(e), (grand)son & 100% #1 <3", :today)
    == "IT'S TAG(E) (GRAND)SON & 100% #1 <3"
}

// All of Unicode's punctuation, but for a count's braces and the signs that stand for words.
fn silent_marks() -> List<Char> {
  ranges = unicode.category_ranges("P") else panic("it's a category")
  var marks = List<Char>()
  for range in ranges.chunks(2) {
    for code in range[0]..=range[1] { marks.push(Char.of(u32(code)) else panic("not a character")) }
  }

  marks.filter(mark => not `{}#%&/@`.char_list().has(mark))
}

test "no punctuation around a word changes the phrase" {
  bare = parse(`2-9 days: only {days} sleep(s) left`)
  for mark in silent_marks() {
    marked = ["only", `{days}`, "sleep(s)", "", "left"].map(word => "{mark}{word}{mark}")
    expect parse("2-9 days: {marked.join(" ")}") == bare
  }
}

test "wherever (s) is in a word, it's nothing for one and an S for more" {
  plural = each("(s)", "(S)")
  for before in ["day", "half-day", "🎂day"] {
    for after in ["", "…", "-to-go", ",hooray", "🎂", "')"] {
      line = `{days} ` + before + plural + after
      expect said(line, :days(1)) == said(`{days} ` + before + after, :days(1))
      expect said(line, :days(2)) == said(`{days} ` + before + "s" + after, :days(2))
    }
  }
}

test "a phrase is silent when its count is" {
  expect said(`{days} days`, :today) is none
  expect said(`{hours} hours`, :days(2)) is none
}

test "a phrase keeps to its days" {
  for left in countdown.every_remaining() {
    days = left.whole_days()
    expect (said("Today: hooray", left) is not none) == (days == 0)
    expect (said("tomorrow: nearly", left) is not none) == (days == 1)
    expect (said("7 days: a week", left) is not none) == (days == 7)
    expect (said(`2 - 6 days: {days} more`, left) is not none) == (2 <= days <= 6)
  }
}

test "only what's said on the birthday is a greeting" {
  expect parse("today: hooray").say(:today)?.is_greeting == true
  expect parse("1 day: nearly").say(:eve(1))?.is_greeting == false
}

test "a phrase that can't be used says why" {
  expect parse(each("", "today:", "today: !")) fails :no_words
  expect parse("almost there") fails :no_time
  expect parse(each(`today: {days} days`, `2-6 days: {weeks} weeks`)) fails :never_said
  expect parse(each("soon: cake", "0 days: a", "6-2 days: a", "366 days: a")) fails :bad_days
  expect parse(`{weeks} weeks and {days} days`) fails :two_counts
  expect parse("today: cake(s)") fails :plural_without_count
  expect parse(`{years} to go`) fails :unknown_count(`{years}`)
  expect parse(`{days} (s)`) fails :spelling(:empty)
}

test "no line causes a panic" (line: Text) {
  _ = parse(line) catch _ { return }
}
