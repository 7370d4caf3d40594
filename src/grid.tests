import random

fn grid_of(rows: [Str], name: Str, column: Size, row: Size) -> Grid? {
  Grid.of(rows.map(line => line.char_list()), words.spell(name), NameStart { column, row })
}

fn sentence_of(text: Str, is_greeting: Bool = false) -> Sentence {
  Sentence { words: text.words().map(word => words.spell(word)), is_greeting }
}

// The name AL runs down the fifth column.
const sample = ["TWON ONE", "DAYSAGOX", "XXHILLGO"]

// Returns the sample with a dot for each dark cell.
fn picture(text: Str, is_greeting: Bool = false) -> Text? {
  grid = grid_of(sample, "AL", 4, 1) else panic("the sample is a grid")
  places = try grid.lights(sentence_of(text, is_greeting))
  var shown = ""
  for y, row in grid.rows {
    for x, letter in row {
      shown.push_char(if is_lit(places, y, x) { letter } else { '.' })
    }

    shown.add("/")
  }

  shown
}

test "words are lit in reading order, and may share letters" {
  expect picture("two days go") == "TWO...../DAYS.GO./......../"
  expect picture("won sago go") == ".WON..../...SAGO./......GO/"
  expect picture("days two") is none
}

test "neighboring words need a gap, and the end of a row is one" {
  expect picture("days ago") is none
  expect picture("day ago") == "......../DAY.AGO./......../"
  expect picture("one day") == ".....ONE/DAY...../......../"
  expect picture("oneday") is none
}

test "a greeting may cross the name but not touch it" {
  expect picture("days", is_greeting: true) is none
  expect picture("hill", is_greeting: true) == "......../......../..HILL../"
  expect picture("go", is_greeting: true) == "......../......../......GO/"
}

test "a greeting's word is within the name only if the greeting has no other way" {
  expect picture("day a", is_greeting: true) == "......../DAY.A.../......../"

  grid = grid_of(["OHXAXA", "XXXLXX"], "AL", 3, 0) else panic("it's a grid")
  expect grid.lights(sentence_of("oh a"))?.last() == Place { row: 0, start: 3, end: 4 }
  expect grid.lights(sentence_of("oh a", true))?.last() == Place { row: 0, start: 5, end: 6 }
}

test "the name's column holds the name and nothing else" {
  expect grid_of(["X ", "XA", "XL", "X "], "AL", 1, 1) is not none
  expect grid_of(["XS", "XA", "XL"], "AL", 1, 1) is none
  expect grid_of(["XA", "XL", "XF"], "AL", 1, 0) is none
  expect grid_of(["XA", "XN"], "AL", 1, 0) is none
  expect grid_of(["X ", "XA"], "AL", 1, 1) is none
  expect grid_of(["XA", "XL"], "AL", 2, 0) is none
  expect grid_of(["XA", "XLX"], "AL", 1, 0) is none
  expect grid_of([], "AL", 0, 0) is none
}

test "a name is lit whole once its letters and digits are, whatever its punctuation" {
  (name, said, is_kept) = each(
    ("E.T.", "xe xt", false),
    ("E.T.", "xe", true),
    ("O'-N", "xo xn", false),
    ("E T", "xe xt", false),
    ("É♥", "xé", false),
    ("R2", "xr", true),
    ("R2", "xr x2", false),
    // With no letter or digit, its marks are all that there is.
    ("★ ★", "x★", true),
    ("★ ★", "x★ x★", false),
  )

  rows = name.char_list().map(char => "X{char}")
  grid = grid_of(rows.map(row => row[..]), name, 1, 0) else panic("it's a grid")
  expect grid.can_say([sentence_of(said)])
  expect grid.keeps_name_for_the_day([sentence_of(said)]) == is_kept
}

// Tries every place for every word, in the rows written as one text with a bar after each.
fn can_read(text: Str, sentence: [Text]) -> Bool {
  word = sentence.first() else return true
  for at in 0..text.size {
    if text[at..].starts_with(word) and can_read(text[at + word.size + 1..], sentence[1..]) {
      return true
    }
  }

  false
}

test "a sentence is found whenever it's there" (seed: u32) {
  var rng = random.new(seed)
  rows = List.filled_by(3, _ => "N" + random_letters(edit rng, 6))
  sentence = List.filled_by(1 + rng.below(4), _ => random_letters(edit rng, 1 + rng.below(3)))
  grid = grid_of(rows.map(row => row[..]), "NNN", 0, 0) else panic("it's a grid")
  expect grid.can_say([sentence_of(sentence.join(" "))]) == can_read(rows.join("|") + "|", sentence)
}

fn random_letters(edit rng: random.Rng, count: Size) -> Text {
  List.filled_by(count, _ => if rng.chance(0.5) { "A" } else { "B" }).join("")
}
