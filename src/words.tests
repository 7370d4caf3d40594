fn in_words(count: Count) -> Text { of_number(count).map(word => as_text(word)).join(" ") }

expect in_words(1) == "ONE"
expect in_words(40) == "FORTY"
expect in_words(101) == "ONE HUNDRED ONE"
expect in_words(200) == "TWO HUNDRED"
expect in_words(365) == "THREE HUNDRED SIXTY FIVE"

const values = "ONE=1 TWO=2 THREE=3 FOUR=4 FIVE=5 SIX=6 SEVEN=7 EIGHT=8 NINE=9 TEN=10 ELEVEN=11 "
  + "TWELVE=12 THIRTEEN=13 FOURTEEN=14 FIFTEEN=15 SIXTEEN=16 SEVENTEEN=17 EIGHTEEN=18 NINETEEN=19 "
  + "TWENTY=20 THIRTY=30 FORTY=40 FIFTY=50 SIXTY=60 SEVENTY=70 EIGHTY=80 NINETY=90"

fn value_of(word: Str) -> Int? {
  entry = try values.words().first_where(entry => entry.starts_with("{word}="))
  entry.trim_prefix("{word}=").to_int()
}

test "every count reads back as itself" {
  for count in 1..=365 {
    var total = 0
    for word in in_words(count).words() {
      total = if word == "HUNDRED" {
        total * 100
      } else {
        total + (value_of(word) else panic("{word}"))
      }
    }

    expect total == count and of_number(count).all(word => is_number(word))
  }
}

test "a name keeps its accents and marks" {
  expect as_text(spell_name(each("Zoë", "Zoe\u{308}"))) == "ZOË"
  expect as_text(spell_name("  mary-jane \t O'Neil ")) == "MARY-JANE O'NEIL"
  expect as_text(spell_name("小明")) == "小明"
}

test "what can't be shown is refused" {
  expect spell_name(each("", "  ")) fails :empty
  expect spell_name("A\x1bB") fails :unprintable('\x1b')
  expect spell_name("A\u{200b}") fails :unprintable('\u{200b}')
}
