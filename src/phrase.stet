// A phrase as the user writes it, such as `2-9 days: only {days} sleep(s) to go`, and the sentence
// that it makes at each point of the countdown.
import unicode
import ./countdown { Age, Count, Remaining, Unit, max_days }
import ./words { Word }

pub data Sentence {
  words: List<Word>,
  // A greeting is said on the birthday, while the name is lit.
  is_greeting: Bool,
  // If it has both a count and an age, this is the word at which the later one begins. It's only a
  // hint, with which word_order.stet makes smaller grids. A grid lights the same cells without it.
  second_number_hint: Size? = none,
}

pub fn Sentence.text(self) -> Text { @words.map(word => words.as_text(word)).join(" ") }

type Part = plain(Word) | noun(one: Word, many: Word) | count | age

fn Part.is_number(self) -> Bool { self is :count | :age }

data DayRange { first: Int, last: Int }

pub type Phrase { parts: List<Part>, unit: Unit?, days: DayRange }
  claim not @parts.is_empty()
  // It has a place for a count just if it counts something.
  claim @parts.has(:count) == (@unit is not none)
  // Rule 10: a word is lit between its count and its age, so they can't be read as one number.
  claim every later in 0..@parts.size {
    every earlier in 0..later {
      if @parts[earlier] is :count | :age and @parts[later] is :count | :age {
        any between in earlier + 1..later { @parts[between] is :plain(_) | :noun(_, _) }
      }
    }
  }

pub fn Phrase.has_age(self) -> Bool { @parts.has(:age) }

pub type PhraseError =
  | right_to_left
  | no_words
  | no_time
  | never_said
  | bad_days
  | two_counts
  | two_ages
  | age_in_word
  | numbers_touch
  | plural_without_count
  | unknown_count(Text)
  | spelling(words.SpellingError)

PhraseError is Shown {
  fn text(self) -> Text {
    match self {
      :right_to_left =>
        "it has a letter that's written from right to left, and the grid reads from left to right"
      :no_words => "it has no words"
      :no_time => `it needs a count such as {days}, or a start such as "today:" or "2-6 days:"`
      :never_said => "its count is never used on its days"
      :bad_days =>
        `before its colon, write "today", "tomorrow" or days from 1 to 365, as "2-6 days"`
      :two_counts => "it can have only one count"
      :two_ages => `it can have {age} only once`
      :age_in_word => `{age} has to be a word by itself`
      :numbers_touch => `put a word between its count and {age}, or they would read as one number`
      :plural_without_count => `(s) needs a count or {age} to go with`
      :unknown_count(word) => word + ` isn't {months}, {weeks}, {days}, {hours}, {minutes} or {age}`
      :spelling(problem) => "{problem}"
    }
  }
}

fn parse_days(text: Str) -> DayRange? {
  when = unicode.trim(text).lower_ascii()
  if when == "today" { return DayRange { first: 0, last: 0 } }
  if when == "tomorrow" { return DayRange { first: 1, last: 1 } }

  (from, to) = (try (when.strip_suffix("days") else when.strip_suffix("day"))).cut('-')
  first = try from.trim().to_int()
  last = try (to else from).trim().to_int()
  if 1 <= first <= last <= max_days { DayRange { first, last } } else { none }
}

fn parse_unit(token: Str) -> Unit? {
  Unit.from_name((try (try token.strip_prefix(`{`)).strip_suffix(`}`)).lower_ascii())
}

// Braces mark a count or the age, and the other signs here stand for words.
fn is_silent(char: Char) -> Bool {
  unicode.category(char).label.starts_with("P")
    and char is not '{' | '}' | '#' | '%' | '&' | '/' | '@'
}

// A word clock has no cells for the punctuation around a word.
fn without_punctuation(typed: Str) -> Str {
  word = unicode.trim_where(typed, char => is_silent(char))

  // A bracket may have its partner inside the word, as in "Tag(e)".
  keeps_brackets = word.has('(') or word.has(')')
  unicode.trim_where(typed, char => is_silent(char) and not (keeps_brackets and char is '(' | ')'))
}

fn parse_word(typed: Str) -> Word {
  words.spell(without_punctuation(typed)) catch problem { fail PhraseError.spelling(problem) }
}

// Unicode keeps these ranges for Hebrew, Arabic and the other scripts that run from right to left.
fn is_right_to_left_letter(char: Char) -> Bool {
  match Int(char) {
    0x590..=0x8ff | 0xfb1d..=0xfdff | 0xfe70..=0xfeff | 0x10800..=0x10fff | 0x1e800..=0x1efff =>
      unicode.is_letter(char)
    else => false
  }
}

// These only choose how a symbol is drawn, and an emoji keyboard adds them unseen. Phrases are kept
// as they were typed, so other modules read and compare them only through the functions here.
fn without_selectors(typed: Str) -> Text { typed.replace("\u{fe0e}", "").replace("\u{fe0f}", "") }

// Whether two lists have the same phrases in the same order, as far as the user can see.
pub fn are_same(ours: [Text], theirs: [Text]) -> Bool {
  ours.map(typed => without_selectors(typed)) == theirs.map(typed => without_selectors(typed))
}

// Returns the phrases in a file's text, as typed. There's one on each line, unless that's blank or
// begins with #.
pub fn all_in_file(contents: Str) -> List<Text> {
  contents.trim_prefix("\u{feff}").lines().filter_map(line => {
    visible = unicode.trim(without_selectors(line))
    if visible.is_empty() or visible.starts_with("#") { none } else { Text(unicode.trim(line)) }
  })
}

// A phrase with several mistakes is refused for the first that these steps come to.
pub fn parse(as_typed: Str) -> Phrase {
  line = without_selectors(as_typed)

  // This comes first, since mending any other mistake wouldn't help.
  if line.char_list().any(char => is_right_to_left_letter(char)) { fail PhraseError.right_to_left }

  (days, wording) = split_off_days(line)
  (parts, unit) = parse_parts(wording)
  Phrase.of(parts, unit, days)
}

// Returns the days that come before the line's first colon, if it has one, and the rest of it.
fn split_off_days(line: Str) -> (DayRange?, Str) {
  (start, some(rest)) = line.cut(':') else return (none, line)
  days = parse_days(start) else fail PhraseError.bad_days
  (days, rest)
}

// What's between two spaces.
type Token = count(Unit) | part(Part) | punctuation

fn parse_token(typed: Str) -> Token {
  token = typed.replace("(S)", "(s)")
  bare = without_punctuation(token)
  if parse_unit(bare) is some(unit) { return :count(unit) }
  if bare.lower_ascii() == `{age}` { return :part(:age) }
  if bare.lower_ascii().contains(`{age}`) { fail PhraseError.age_in_word }
  if bare.has('{') or bare.has('}') { fail PhraseError.unknown_count(bare) }

  // This is filled in first, so that its brackets aren't taken for punctuation.
  if token.contains("(s)") {
    (one, many) = (token.replace("(s)", ""), token.replace("(s)", "s"))
    return :part(:noun(parse_word(one), parse_word(many)))
  }

  if bare.is_empty() { :punctuation } else { :part(:plain(parse_word(token))) }
}

// Returns the parts, and the unit of the count if there's one among them.
fn parse_parts(wording: Str) -> (List<Part>, Unit?) {
  claim if succeeds { result.0.has(:count) == (result.1 is not none) }

  var parts = List<Part>(), unit: Unit? = none
  for typed in unicode.words(wording) {
    match parse_token(typed) {
      :count(_) if unit is not none => fail PhraseError.two_counts
      :count(counted) => {
        unit = counted
        parts.push(:count)
      }
      :part(:age) if parts.has(:age) => fail PhraseError.two_ages
      :part(part) => parts.push(part)
      :punctuation => {}
    }
  }

  (parts, unit)
}

// Makes the checks that need the whole phrase. With no days, it's for every day but the birthday.
fn Phrase.of(take parts: List<Part>, unit: Unit?, days: DayRange?) -> Phrase {
  proved require parts.has(:count) == (unit is not none)

  if parts.is_empty() { fail PhraseError.no_words }
  if unit is none and days is none { fail PhraseError.no_time }
  if has_noun_without_number(parts) { fail PhraseError.plural_without_count }
  if has_touching_numbers(parts) { fail PhraseError.numbers_touch }

  phrase = Phrase { parts, unit, days: days else DayRange { first: 1, last: max_days } }
  if phrase.is_never_said() { fail PhraseError.never_said }
  phrase
}

fn has_noun_without_number(parts: [Part]) -> Bool {
  parts.any(part => part is :noun(_, _)) and not parts.any(part => part.is_number())
}

fn has_touching_numbers(parts: [Part]) -> Bool {
  any at in 1..parts.size { parts[at - 1].is_number() and parts[at].is_number() }
}

// One age is as good as another here, as none of them changes the phrase's days.
fn Phrase.is_never_said(self) -> Bool {
  countdown.every_remaining().all(left => @say(left, age: 1) is none)
}

// What a noun in this position agrees with: the nearest count or age before it, or else the first
// one after it.
spec fn agrees_with(parts: [Part], at: Int) -> Part? {
  parts[..at].last_where(part => part is :count | :age)
    else parts[at..].first_where(part => part is :count | :age)
}

// The words for the part in this position.
spec fn filled_in(parts: [Part], at: Int, count: Count?, age: Age?) -> [Word] {
  match parts[at] {
    :plain(word) => [word]
    :noun(one, many) => match agrees_with(parts, at) {
      some(:count) if count == 1 => [one]
      some(:age) if age == 1 => [one]
      else => [many]
    }
    :count => if count is some(number) { words.of_number(number) } else { [] }
    :age => if age is some(number) { words.of_number(number) } else { [] }
  }
}

// Returns none if the phrase isn't meant for this point of the countdown, or needs an age and there
// is none.
pub fn Phrase.say(self, left: Remaining, age: Age?) -> Sentence? {
  claim never panics
  claim terminates

  // It's said on its days, whenever its unit is counted and any age that it needs is known, and at
  // no other time.
  claim (result is not none)
    == (@days.first <= left.whole_days() <= @days.last
      and (if @unit is some(unit) { unit.count(left) is not none })
      and (if @parts.has(:age) { age is not none }))

  // Its numbers are the count of what's left and the age, in words, and each noun agrees.
  claim if result is some(sentence) {
    counted = if @unit is some(unit) { unit.count(left) } else { none }
    sentence.words == range_list(0, @parts.size).flat_map(at => filled_in(@parts, at, counted, age))
  }

  claim if result is some(sentence) {
    not sentence.words.is_empty() and sentence.is_greeting == (left is :today)
  }

  if not @days.first <= left.whole_days() <= @days.last { return none }
  if @has_age() and age is none { return none }
  count = if @unit is some(unit) { some(try unit.count(left)) } else { none }

  // Nouns agree with the first number, until there has been another.
  var is_one = if @parts.first_where(part => part.is_number()) is some(:age) {
    age == 1
  } else {
    count == 1
  }

  var said = List<Word>(), last_number_at: Size? = none
  for at, part in @parts {
    invariant is_one == if agrees_with(@parts, at) is some(:age) { age == 1 } else { count == 1 }
    invariant said == range_list(0, at).flat_map(done => filled_in(@parts, done, count, age))

    if part.is_number() { last_number_at = said.size }
    match part {
      :plain(word) => said.push(word)
      :noun(one, many) => said.push(if is_one { one } else { many })
      :count => {
        said.append(words.of_number(count else panic("a count has a unit")))
        is_one = count == 1
      }
      :age => {
        said.append(words.of_number(age else panic("a phrase with no age to say is silent")))
        is_one = age == 1
      }
    }
  }

  second_number_hint = if @has_age() and count is not none { last_number_at } else { none }
  Sentence { words: said, is_greeting: left is :today, second_number_hint }
}
