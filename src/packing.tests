import ./phrase { Sentence }
import ./word_order { WordOrder }

// Packs these sentences around the name AL, which starts the fourth column of an 8x3 grid.
fn packed(lines: [Str], is_greeting: Bool = false, uncrossed: Size? = none) -> Packing {
  order = WordOrder.new(lines.map(line => Sentence {
    words: line.words().map(word => words.spell(word)),
    is_greeting,
  }))

  plan = Plan { sequence: order.sequence(), name_start: NameStart { column: 3, row: 0 } }
  pack(order.slots, words.spell("AL"), Dimensions { columns: 8, rows: 3 }, plan, uncrossed)
}

fn Packing.picture(self) -> Text {
  @cells.chunks(8).map(row => words.as_text(row).replace("\0", ".")).join("/")
}

test "words share letters, with each other and with the name" {
  packing = packed(["sofa", "of", "fast"])
  expect packing.picture() == "SOFAST../...L..../... ...."
  expect packing.letters == 5 and packing.crossed_rows.keys() == [0] and packing.overflow == 0
}

test "a sentence's words leave a gap" {
  expect packed(["i am so"]).picture() == "I..AM.SO/...L..../... ...."
}

test "a greeting doesn't touch the name" {
  expect packed(["hey"]).picture() == "HEYA..../...L..../... ...."
  expect packed(["hey"], is_greeting: true).picture() == "...A.HEY/...L..../... ...."
}

test "a word of one letter may be the name's, unless it's in a greeting" {
  expect packed(["oh a"]).picture() == "OH.A..../...L..../... ...."
  expect packed(["oh a"], is_greeting: true).picture() == "OH.A.A../...L..../... ...."
}

test "a word that doesn't fit runs over" {
  packing = packed(["twenty"])
  expect packing.overflow == 6 and packing.picture().ends_with("/TWENTY..")
}

test "no word crosses a letter that's to be left alone, but the name still has it" {
  expect packed(["sofa"]).picture() == "SOFA..../...L..../... ...."
  expect packed(["sofa"], uncrossed: 0).picture() == "...ASOFA/...L..../... ...."
  expect packed(["sofa"], uncrossed: 0).crossed_rows.is_empty()
}
