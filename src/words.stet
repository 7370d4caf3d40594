// Turns names, typed words and numbers into words with one letter for each cell of the grid.
import unicode
import ./countdown { Count }

pub type Word = List<Char> where it.size > 0

pub type SpellingError = empty | unprintable(Char)

SpellingError is Shown {
  fn text(self) -> Text {
    match self {
      :empty => "it has no letters"
      :unprintable(char) => "the character U+{Int(char).hex(4).upper_ascii()} can't fill a cell"
    }
  }
}

// Returns the text in capitals. An accent that was typed after its letter is joined to it.
pub fn spell(text: Str) -> Word {
  letters = unicode.nfc(text).char_list().map(char => unicode.upper_char(char))
  for letter in letters {
    if letter.is_unsafe_to_print() or unicode.char_width(letter) < 1 {
      fail SpellingError.unprintable(letter)
    }
  }

  Word.of(letters) else fail SpellingError.empty
}

// A name keeps its hyphens and apostrophes, and one space between its parts.
pub fn spell_name(name: Str) -> Word { spell(unicode.words(name).join(" ")) }

pub fn as_text(letters: [Char]) -> Text {
  claim result.char_list() == letters

  var text = ""
  for letter in letters { text.push_char(letter) }
  text
}

const below_twenty = [
  "ONE", "TWO", "THREE", "FOUR", "FIVE", "SIX", "SEVEN", "EIGHT", "NINE", "TEN", "ELEVEN", "TWELVE",
  "THIRTEEN", "FOURTEEN", "FIFTEEN", "SIXTEEN", "SEVENTEEN", "EIGHTEEN", "NINETEEN",
]

const tens = ["TWENTY", "THIRTY", "FORTY", "FIFTY", "SIXTY", "SEVENTY", "EIGHTY", "NINETY"]
const hundred = "HUNDRED"

pub fn of_number(count: Count) -> List<Word> {
  claim 1 <= result.size <= 4
  claim never panics

  var parts = List<Str>(), rest = count % 100
  if count >= 100 { parts.extend([below_twenty[count / 100 - 1], hundred]) }
  if rest >= 20 {
    parts.push(tens[rest / 10 - 2])
    rest %= 10
  }

  if rest > 0 { parts.push(below_twenty[rest - 1]) }
  parts.map(part => part.char_list())
}

pub fn is_number(word: Word) -> Bool {
  text = as_text(word)
  text == hundred or tens.has(text) or below_twenty.has(text)
}
