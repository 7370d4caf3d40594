// The grid of letters, and which of them a sentence lights. However a grid was made, by the search
// or from a saved file, the clock's rules are kept here.
import unicode
import ./phrase { Sentence }
import ./words { Word }

// No terminal shows more, and the search takes longer as a grid grows.
pub const max_side = 100

pub type Side = Int where 1 <= it <= max_side
pub data Dimensions { columns: Side, rows: Side }

pub Dimensions is Shown {
  fn text(self) -> Text { "{@columns}x{@rows}" }
}

pub Dimensions is FromText {
  misfit = "must be columns and rows from 1 to 100, such as 20x16"

  fn read(text: Str) -> Dimensions? {
    (columns, rows) = text.cut('x')
    Dimensions {
      columns: try Side.of(try columns.to_int()),
      rows: try Side.of(try (try rows).to_int()),
    }
  }
}

// What the name's column holds above and below the name. No word has a space, so none crosses it.
pub const ornament: Char = ' '

// Where the name's first letter is.
pub data NameStart { column: Size, row: Size }

pub type Grid {
  pub readonly size: Dimensions,
  pub readonly rows: List<List<Char>>,
  pub readonly name: Word,
  pub readonly name_start: NameStart,
}
  claim @rows.size == @size.rows and every row in @rows { row.size == @size.columns }
  // The name's column spells it exactly.
  claim spells_name(@rows, @name, @name_start)

spec fn spells_name(rows: [List<Char>], name: [Char], start: NameStart) -> Bool {
  start.row + name.size <= rows.size and every y in 0..rows.size {
    start.column < rows[y].size
      and rows[y][start.column]
        == if start.row <= y < start.row + name.size { name[y - start.row] } else { ornament }
  }
}

// Returns what the name's column holds in this row.
pub fn NameStart.letter_in(self, name: Word, row: Size) -> Char {
  name.get(row - @row) else ornament
}

// Returns none unless the rows make a rectangle with the name in its place.
pub fn Grid.of(take rows: List<List<Char>>, take name: Word, name_start: NameStart) -> Grid? {
  claim if result is some(grid) {
    grid.rows == old rows and grid.name == old name and grid.name_start == name_start
  }

  // Any grid can be made again from its parts.
  claim every grid: Grid {
    if grid.rows == old rows and grid.name == old name and grid.name_start == name_start {
      result == grid
    }
  }

  size = Dimensions { columns: try Side.of((try rows.first()).size), rows: try Side.of(rows.size) }
  if not rows.all(row => row.size == size.columns) { return none }
  if name_start.column >= size.columns or name_start.row > size.rows - name.size { return none }
  for y, row in rows {
    if row[name_start.column] != name_start.letter_in(name, y) { return none }
  }

  Grid { size, rows, name, name_start }
}

// The cells of one word, from `start` up to but not including `end`.
pub data Place { row: Size, start: Size, end: Size }

pub fn is_lit(places: [Place], row: Int, column: Int) -> Bool {
  places.any(place => place.row == row and place.start <= column < place.end)
}

spec fn Grid.spells(self, place: Place, word: [Char]) -> Bool {
  place.row < @rows.size
    and place.start < place.end <= @rows[place.row].size
    and @rows[place.row][place.start..place.end] == word
}

spec fn is_read_before(first: Place, second: Place) -> Bool {
  first.row < second.row or (first.row == second.row and first.end < second.start)
}

// How near to the name's column a word may be. A word that crosses it is always allowed.
pub type Nearness = anywhere | not_beside | not_beside_or_within

// The name's column is lit beside a greeting, so a word that only touched it would seem to have an
// extra letter, and a word of one letter that was within it wouldn't be seen at all.
pub fn NameStart.allows(self, start: Size, end: Size, nearness: Nearness) -> Bool {
  is_beside = end == @column or start - 1 == @column
  match nearness {
    :anywhere => true
    :not_beside => not is_beside
    :not_beside_or_within => not is_beside and not @hides(start, end)
  }
}

// Whether the word's only cell is in the name's column.
fn NameStart.hides(self, start: Size, end: Size) -> Bool { start == @column and end - 1 == @column }

spec fn Grid.has_cell_outside_name(self, place: Place) -> Bool {
  place.start < @name_start.column or place.end - 1 > @name_start.column
}

spec fn Grid.may_light(
  self,
  place: Place,
  word: [Char],
  previous: Place?,
  nearness: Nearness,
) -> Bool {
  @spells(place, word)
    and (if previous is some(earlier) { is_read_before(earlier, place) })
    and (if nearness is not :anywhere {
      place.start - 1 != @name_start.column and place.end != @name_start.column
    })
    and (if nearness is :not_beside_or_within { @has_cell_outside_name(place) })
}

spec fn is_no_later(first: Place, second: Place) -> Bool {
  first.row < second.row or (first.row == second.row and first.end <= second.end)
}

// Returns the word's first place that leaves a gap after `previous`.
fn Grid.find(self, word: Word, previous: Place?, nearness: Nearness) -> Place? {
  claim if result is some(place) { @may_light(place, word, previous, nearness) }
  claim every other: Place {
    if @may_light(other, word, previous, nearness) {
      result is some(place) and is_no_later(place, other)
    }
  }

  for row in (previous?.row else 0)..@rows.size {
    from = if previous is some(earlier) and earlier.row == row { earlier.end + 1 } else { 0 }
    for start in from..=(@size.columns - word.size) {
      end = start + word.size
      if @rows[row][start..end] == word and @name_start.allows(start, end, nearness) {
        return Place { row, start, end }
      }
    }
  }

  none
}

// Whether these places would be one way to light the sentence, if not the first.
spec fn Grid.is_way_to_say(self, sentence: Sentence, way: [Place], nearness: Nearness) -> Bool {
  way.size == sentence.words.size and every i in 0..way.size {
    @may_light(way[i], sentence.words[i], way.get(i - 1), nearness)
  }
}

// Each word takes its first possible place, which leaves the most room for the rest.
fn Grid.first_way(self, sentence: Sentence, nearness: Nearness) -> List<Place>? {
  claim if result is some(places) {
    @is_way_to_say(sentence, places, nearness) and every j in 0..places.size {
      every i in 0..j { is_read_before(places[i], places[j]) }
    }
  }

  claim every way: List<Place> {
    if @is_way_to_say(sentence, way, nearness) { result is not none }
  }

  var places = List<Place>()
  for at, word in sentence.words {
    invariant every way: List<Place> {
      if at > 0 and @is_way_to_say(sentence, way, nearness) {
        is_no_later(places[at - 1], way[at - 1])
      }
    }

    places.push(try @find(word, places.last(), nearness))
  }

  places
}

// Returns the place of each word, or none if the grid can't say the sentence.
pub fn Grid.lights(self, sentence: Sentence) -> List<Place>? {
  // Every word is lit, in reading order.
  claim if result is some(places) {
    places.size == sentence.words.size
      and (every i in 0..places.size { @spells(places[i], sentence.words[i]) })
      and (every j in 0..places.size {
        every i in 0..j { is_read_before(places[i], places[j]) }
      })
  }

  // No word runs into another, or into the name: the cell on each side of it is dark.
  claim if result is some(places) {
    every place in places {
      not is_lit(places, place.row, place.start - 1) and not is_lit(places, place.row, place.end)
    }
  }

  claim if result is some(places) and sentence.is_greeting {
    every place in places {
      place.start - 1 != @name_start.column and place.end != @name_start.column
    }
  }

  // A sentence that's in the grid is always found.
  claim every way: List<Place> {
    if @is_way_to_say(sentence, way, if sentence.is_greeting { :not_beside } else { :anywhere }) {
      result is not none
    }
  }

  // The name hides a greeting's word only if the grid has no better way to say it.
  claim every way: List<Place> {
    if sentence.is_greeting and @is_way_to_say(sentence, way, :not_beside_or_within) {
      result is some(places) and every place in places { @has_cell_outside_name(place) }
    }
  }

  if not sentence.is_greeting { return @first_way(sentence, :anywhere) }

  // An old favorite may have a word nowhere but within the name, and still has to be shown.
  @first_way(sentence, :not_beside_or_within) else @first_way(sentence, :not_beside)
}

pub fn Grid.can_say(self, sentences: [Sentence]) -> Bool {
  sentences.all(sentence => @lights(sentence) is not none)
}

// Whether each word of every greeting lights a cell that the name wouldn't light anyway.
pub fn Grid.greets_apart_from_name(self, sentences: [Sentence]) -> Bool {
  claim result == every sentence in sentences {
    if sentence.is_greeting and @lights(sentence) is some(places) {
      every place in places {
        any column in place.start..place.end { column != @name_start.column }
      }
    }
  }

  sentences.all(sentence => {
    not (sentence.is_greeting
      and @lights(sentence) is some(places)
      and places.any(place => @name_start.hides(place.start, place.end)))
  })
}

fn is_letter_or_digit(char: Char) -> Bool { unicode.is_letter(char) or unicode.is_digit(char) }

// Whether the name isn't whole while this character of it is dark. Punctuation doesn't count,
// unless the name has nothing else.
pub fn is_needed_in(name: Word, char: Char) -> Bool {
  claim result
    == (char != ornament
      and (unicode.is_letter(char)
        or unicode.is_digit(char)
        or every other in name { not unicode.is_letter(other) and not unicode.is_digit(other) }))

  char != ornament
    and (is_letter_or_digit(char) or not name.any(other => is_letter_or_digit(other)))
}

// Whether every letter and digit of the name is lit by a word that crosses it.
fn Grid.is_name_lit_by(self, places: [Place]) -> Bool {
  every at, letter in @name {
    not is_needed_in(@name, letter) or is_lit(places, @name_start.row + at, @name_start.column)
  }
}

// Words may cross the name, but only a greeting's may light the whole of it.
pub fn Grid.keeps_name_for_the_day(self, sentences: [Sentence]) -> Bool {
  // On other days, some letter or digit of the name is dark.
  claim result == every sentence in sentences {
    if not sentence.is_greeting and @lights(sentence) is some(places) {
      any row in 0..@rows.size {
        is_needed_in(@name, @rows[row][@name_start.column])
          and not is_lit(places, row, @name_start.column)
      }
    }
  }

  sentences.all(sentence => {
    sentence.is_greeting or not (@lights(sentence) is some(places) and @is_name_lit_by(places))
  })
}
