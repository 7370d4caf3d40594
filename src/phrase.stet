// A phrase as the user writes it, such as `2-9 days: only {days} sleep(s) to go`, and the sentence
// that it makes at each point of the countdown.
import unicode
import ./countdown { Remaining, Unit, max_days }
import ./words { Word }

// A greeting is said on the birthday, while the name is lit.
pub data Sentence { words: List<Word>, is_greeting: Bool }

pub fn Sentence.text(self) -> Text { @words.map(word => words.as_text(word)).join(" ") }

type Part = plain(Word) | noun(one: Word, many: Word) | number

data DayRange { first: Int, last: Int }

pub type Phrase { parts: List<Part>, unit: Unit?, days: DayRange }
  claim not @parts.is_empty()
  // It has a place for a number just if it counts something.
  claim @parts.has(:number) == (@unit is not none)

pub type PhraseError =
  | right_to_left
  | no_words
  | no_time
  | never_said
  | bad_days
  | two_counts
  | plural_without_count
  | unknown_count(Text)
  | spelling(words.SpellingError)

PhraseError is Shown {
  fn text(self) -> Text {
    match self {
      :right_to_left =>
        "it has a letter that's written from right to left, and the grid reads from left to right"
      :no_words => "it has no words"
      :no_time => `it needs a count such as {days}, or a start such as "today:" or "2-6 days:"`
      :never_said => "its count is never used on its days"
      :bad_days =>
        `before its colon, write "today", "tomorrow" or days from 1 to 365, as "2-6 days"`
      :two_counts => "it can have only one count"
      :plural_without_count => "(s) needs a count to go with"
      :unknown_count(word) => word + ` isn't {months}, {weeks}, {days}, {hours} or {minutes}`
      :spelling(problem) => "{problem}"
    }
  }
}

fn parse_days(text: Str) -> DayRange? {
  when = unicode.trim(text).lower_ascii()
  if when == "today" { return DayRange { first: 0, last: 0 } }
  if when == "tomorrow" { return DayRange { first: 1, last: 1 } }

  (from, to) = (try (when.strip_suffix("days") else when.strip_suffix("day"))).cut('-')
  first = try from.trim().to_int()
  last = try (to else from).trim().to_int()
  if 1 <= first <= last <= max_days { DayRange { first, last } } else { none }
}

fn parse_unit(token: Str) -> Unit? {
  Unit.from_name((try (try token.strip_prefix(`{`)).strip_suffix(`}`)).lower_ascii())
}

// Braces mark a count, and the other signs here stand for words.
fn is_silent(char: Char) -> Bool {
  unicode.category(char).label.starts_with("P")
    and char is not '{' | '}' | '#' | '%' | '&' | '/' | '@'
}

// A word clock has no cells for the punctuation around a word.
fn without_punctuation(typed: Str) -> Str {
  word = unicode.trim_where(typed, char => is_silent(char))

  // A bracket may have its partner inside the word, as in "Tag(e)".
  keeps_brackets = word.has('(') or word.has(')')
  unicode.trim_where(typed, char => is_silent(char) and not (keeps_brackets and char is '(' | ')'))
}

fn parse_word(typed: Str) -> Word {
  words.spell(without_punctuation(typed)) catch problem { fail PhraseError.spelling(problem) }
}

// Unicode keeps these ranges for Hebrew, Arabic and the other scripts that run from right to left.
fn is_right_to_left_letter(char: Char) -> Bool {
  match Int(char) {
    0x590..=0x8ff | 0xfb1d..=0xfdff | 0xfe70..=0xfeff | 0x10800..=0x10fff | 0x1e800..=0x1efff =>
      unicode.is_letter(char)
    else => false
  }
}

pub fn parse(line: Str) -> Phrase {
  // This comes first, since mending any other mistake wouldn't help.
  if line.char_list().any(char => is_right_to_left_letter(char)) { fail PhraseError.right_to_left }

  (start, rest) = line.cut(':')
  days: DayRange? = if rest is none {
    none
  } else {
    parse_days(start) else fail PhraseError.bad_days
  }

  var parts = List<Part>(), unit: Unit? = none
  for typed in unicode.words(rest else start) {
    token = typed.replace("(S)", "(s)")
    bare = without_punctuation(token)
    if parse_unit(bare) is some(counted) {
      if unit is not none { fail PhraseError.two_counts }
      unit = counted
      parts.push(:number)
    } else if bare.has('{') or bare.has('}') {
      fail PhraseError.unknown_count(bare)
    } else if token.contains("(s)") {
      // This is filled in first, so that its brackets aren't taken for punctuation.
      parts.push(:noun(parse_word(token.replace("(s)", "")), parse_word(token.replace("(s)", "s"))))
    } else if not bare.is_empty() {
      parts.push(:plain(parse_word(token)))
    }
  }

  if parts.is_empty() { fail PhraseError.no_words }
  if unit is none and days is none { fail PhraseError.no_time }
  if unit is none and parts.any(part => part is :noun(_, _)) {
    fail PhraseError.plural_without_count
  }

  phrase = Phrase { parts, unit, days: days else DayRange { first: 1, last: max_days } }
  if countdown.every_remaining().all(left => phrase.say(left) is none) {
    fail PhraseError.never_said
  }

  phrase
}

// The phrase's words in order, with `number` in its place and each noun agreeing with it.
spec fn filled_in(parts: [Part], number: [Word], is_one: Bool) -> [Word] {
  parts.flat_map(part => match part {
    :plain(word) => [word]
    :noun(one, many) => [if is_one { one } else { many }]
    :number => number
  })
}

// Returns none if the phrase isn't meant for this point of the countdown.
pub fn Phrase.say(self, left: Remaining) -> Sentence? {
  claim never panics
  claim terminates

  // It's said on its days, whenever its unit is counted, and at no other time.
  claim (result is not none)
    == (@days.first <= left.whole_days() <= @days.last
      and (if @unit is some(unit) { unit.count(left) is not none }))

  // Its number is the count of what's left, in words.
  claim if result is some(sentence) {
    sentence.words
      == if @unit is some(unit) and unit.count(left) is some(count) {
        filled_in(@parts, words.of_number(count), count == 1)
      } else {
        filled_in(@parts, [], false)
      }
  }

  claim if result is some(sentence) {
    not sentence.words.is_empty() and sentence.is_greeting == (left is :today)
  }

  if not @days.first <= left.whole_days() <= @days.last { return none }
  count = if @unit is some(unit) { some(try unit.count(left)) } else { none }

  var said = List<Word>()
  for part in @parts {
    match part {
      :plain(word) => said.push(word)
      :noun(one, many) => said.push(if count == 1 { one } else { many })
      :number => said.append(words.of_number(count else panic("a number has a unit")))
    }
  }

  Sentence { words: said, is_greeting: left is :today }
}
