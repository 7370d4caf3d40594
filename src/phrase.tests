fn said(line: Str, left: Remaining, age: Age? = none) -> Text? {
  parse(line).say(left, age).map(sentence => sentence.text())
}

test "a count is written out, and its noun agrees with it" {
  expect said(`Only {days} sleep(s) to go!`, :days(21)) == "ONLY TWENTY ONE SLEEPS TO GO"
  expect said(`Only {days} sleep(s) to go!`, :eve(5)) == "ONLY ONE SLEEP TO GO"
  expect said(`WEEK(S) LEFT, {WEEKS}.`, :days(14)) == "WEEKS LEFT TWO"
}

test "a word processor's punctuation is dropped, and doesn't hide a count or an (s)" {
  line = each(`{days} sleep(s)…`, `“{days} sleep(s)”`, `({days} sleep(s))`, `¡{days} — sleep(s)!`)
  expect said(line, :days(2)) == "TWO SLEEPS"
}

test "(s) agrees with the count even if the word goes on after it" {
  expect said(`{days} sleep(s)🎂`, :days(2)) == "TWO SLEEPS🎂"
  expect said(`{days} day(s)-to-go`, :days(1)) == "ONE DAY-TO-GO"
}

test "punctuation inside a word stays, and so does a sign that stands for one" {
  expect said("today: it's Tag(e), (grand)son & 100% #1 <3", :today)
    == "IT'S TAG(E) (GRAND)SON & 100% #1 <3"
}

fn chars_with(property: Str) -> List<Char> {
  ranges = unicode.property_ranges(property) else panic("{property} isn't a property")
  var chars = List<Char>()
  for range in ranges.chunks(2) {
    for code in range[0]..=range[1] { chars.push(Char.of(u32(code)) else panic("not a character")) }
  }

  chars
}

// All of Unicode's punctuation, but for a count's braces and the signs that stand for words.
fn silent_marks() -> List<Char> {
  chars_with("P").filter(mark => not `{}#%&/@`.char_list().has(mark))
}

test "no punctuation around a word changes the phrase" {
  bare = parse(`2-9 days: only {days} sleep(s) left`)
  for mark in silent_marks() {
    marked = ["only", `{days}`, "sleep(s)", "", "left"].map(word => "{mark}{word}{mark}")
    expect parse("2-9 days: {marked.join(" ")}") == bare
  }
}

test "wherever (s) is in a word, it's nothing for one and an S for more" {
  plural = each("(s)", "(S)")
  for before in ["day", "half-day", "🎂day"] {
    for after in ["", "…", "-to-go", ",hooray", "🎂", "')"] {
      line = `{days} ` + before + plural + after
      expect said(line, :days(1)) == said(`{days} ` + before + after, :days(1))
      expect said(line, :days(2)) == said(`{days} ` + before + "s" + after, :days(2))
    }
  }
}

// The scripts that Unicode 17 has as written from right to left.
const leftward_scripts = "Adlm Arab Armi Avst Chrs Cprt Elym Gara Hatr Hebr Hung Khar Lydi Mand "
  + "Mani Mend Merc Mero Narb Nbat Nkoo Orkh Ougr Palm Phli Phlp Phnx Prti Rohg Samr Sarb Sidt "
  + "Sogd Sogo Syrc Thaa Yezi"

fn leftward_letters() -> List<Char> {
  chars = leftward_scripts.words().list().flat_map(script => chars_with("scx={script}"))
  chars.filter(char => unicode.is_letter(char))
}

fn complaint(line: Str) -> Text {
  _ = parse(line) catch e { return "{e}" }
  ""
}

test "one letter of any script that runs from right to left is enough to refuse a phrase" {
  for letter in leftward_letters() {
    // The last three have another mistake too, which it would be no use to mend.
    for line in [
      "today: {letter}",
      "today: happy a{letter}z day",
      `{days} ` + "“{letter}(s)”",
      "today: {letter}\u{5b8}",
      "{letter}: cake",
      "{letter}",
    ] {
      expect complaint(line).contains("the grid reads from left to right")
    }
  }
}

// Some letters, such as U+0958, are normalized to another letter and a mark.
fn can_fill_a_cell(letter: Char) -> Bool {
  unicode.nfc("{letter}").char_list().all(char => unicode.char_width(char) > 0)
}

test "every other letter that can fill a cell is accepted" {
  leftward = Set.of(leftward_letters())
  others = chars_with("L").filter(char => not leftward.has(char) and can_fill_a_cell(char))
  for letters in others.chunks(1000) {
    expect complaint("today: {letters.map(letter => "{letter}").join(" ")}") == ""
  }
}

test "digits and punctuation from those scripts aren't letters" {
  expect said("today: ١٢ cakes؟", :today) == "١٢ CAKES"
}

test "a phrase is silent when its count is" {
  expect said(`{days} days`, :today) is none
  expect said(`{hours} hours`, :days(2)) is none
}

test "a phrase keeps to its days" {
  for left in countdown.every_remaining() {
    days = left.whole_days()
    expect (said("Today: hooray", left) is not none) == (days == 0)
    expect (said("tomorrow: nearly", left) is not none) == (days == 1)
    expect (said("7 days: a week", left) is not none) == (days == 7)
    expect (said(`2 - 6 days: {days} more`, left) is not none) == (2 <= days <= 6)
  }
}

test "only what's said on the birthday is a greeting" {
  expect parse("today: hooray").say(:today, none)?.is_greeting == true
  expect parse("1 day: nearly").say(:eve(1), none)?.is_greeting == false
}

test "a phrase that can't be used says why" {
  expect parse(each("", "today:", "today: !")) fails :no_words
  expect parse("almost there") fails :no_time
  expect parse(each(`today: {days} days`, `2-6 days: {weeks} weeks`)) fails :never_said
  expect parse(each("soon: cake", "0 days: a", "6-2 days: a", "366 days: a")) fails :bad_days
  expect parse(`{weeks} weeks and {days} days`) fails :two_counts
  expect parse("today: cake(s)") fails :plural_without_count
  expect parse(`{years} to go`) fails :unknown_count(`{years}`)
  expect parse(`{days} (s)`) fails :spelling(:empty)
}

test "an age is written out, in either case, beside a count or by itself" {
  age = each(`{age}`, `{AGE}`, `“{Age}!”`, `({age})`)
  expect said(`{days} until ` + age, :days(66), 8) == "SIXTY SIX UNTIL EIGHT"
  expect said("today: {age} today", :today, 99) == "NINETY NINE TODAY"
}

test "with no age, only a phrase that needs one is silent" {
  expect said(each(`{days} until {age}`, `1-365 days: {age}`), :days(5), none) is none
  expect said(`{days} to go`, :days(5), each(none, some(Age(8)))) == "FIVE TO GO"
}

test "(s) agrees with the nearest number before it, or else the first one after it" {
  line = `a(s) b(s) {days} c(s) and d(s) {age} e(s) f(s)`
  expect said(line, :days(1), 2) == "A B ONE C AND D TWO ES FS"
  expect said(line, :days(2), 1) == "AS BS TWO CS AND DS ONE E F"

  age_first = `a(s) {age} b(s) {days} c(s)`
  expect said(age_first, :days(1), 21) == "AS TWENTY ONE BS ONE C"
  expect said(age_first, :days(21), 1) == "A ONE B TWENTY ONE CS"

  expect said(`today: candle(s) for {age}`, :today, 1) == "CANDLE FOR ONE"
  expect said(`tomorrow: {age} year(s)`, :days(1), 7) == "SEVEN YEARS"
}

test "an age is a word by itself, comes once, and isn't a count" {
  expect parse(`you are {age}`) fails :no_time
  expect parse(`today: {age} yes {AGE}`) fails :two_ages
  word = each(`{age}th`, `{AGE}(s)`, `{age}'s`, `#{age}`, `{age}{age}`, `{days}-{age}`, `{{age}}`)
  expect parse("1-9 days: happy {word}") fails :age_in_word
  expect parse(`today: { age }`) fails :unknown_count(`{`)
  expect parse(`{weeks} weeks or {days} days until {age}`) fails :two_counts
  expect parse(`today: {days} until {age}`) fails :never_said
}

test "no punctuation counts as a word between a count and an age, in either order" {
  (first, second) = each((`{days}`, `{age}`), (`{AGE}`, `{minutes}`))
  for mark in silent_marks() {
    expect parse("1-9 days: {first}{mark} {mark} {mark}{second} soon") fails :numbers_touch
  }
}

test "a variation selector changes nothing, wherever it is in a phrase" {
  selector = each("\u{fe0f}", "\u{fe0e}", "\u{fe0f}\u{fe0e}")
  for line in [
    "today: i ❤ you‼",
    "tomorrow: Zoe\u{308} #1",
    `2-16 days: “{days}” sleep(s) & {age}!`,
    `{days} - {age}`,
    `{years} to go`,
    "today: ",
  ] {
    chars = line.char_list()
    for at in 0..=chars.size {
      typed = words.as_text(chars[..at]) + selector + words.as_text(chars[at..])
      expect complaint(typed) == complaint(line)
      if complaint(line) == "" { expect parse(typed) == parse(line) }
    }
  }
}

test "phrases are the same if only their variation selectors differ" {
  expect are_same(["today: ❤\u{fe0f}", "today: a"], ["today: \u{fe0e}❤", "today: a"])
  expect not are_same(["today: a", "today: b"], ["today: b", "today: a"])
  expect not are_same(["today: a"], ["today: A"]) and not are_same(["today: a"], [])
}

test "a file has a phrase on each line that isn't blank or a comment" {
  expect all_in_file("\u{feff}# one\r\n two \r\n\u{fe0f}\n\u{fe0e} # three\nfour\u{fe0f}")
    == ["two", "four\u{fe0f}"]
  expect all_in_file("one\rtwo\r") == ["one\rtwo"]
}

test "every other mark or control with no width is refused" {
  for char in chars_with("Mn") + chars_with("Me") + chars_with("Cf") {
    // U+0345 is a mark, but its capital is a whole iota.
    if unicode.char_width(unicode.upper_char(char)) == 0 {
      expect (complaint("today: ❤{char}") == "") == (char is '\u{fe0e}' | '\u{fe0f}')
    }
  }
}

test "no line causes a panic" (line: Text) {
  _ = parse(line) catch _ { return }
}
