import extra/term_ui as ui
import ./grid { NameStart }
import ./words

fn drawn(size: (Int, Int), places: [Place], is_birthday: Bool = false) -> Frame {
  rows = ["TWO GO", "YAYAXX", "HILLXX"].map(row => row.char_list())
  sample = Grid.of(rows, words.spell("AL"), NameStart { column: 3, row: 1 }) else panic("no grid")
  var frame = Frame.new(size)
  Face { grid: sample, places, is_birthday, beat: 0 }.draw(edit frame)
  frame
}

fn lit_letters(frame: Frame) -> Text { ui.highlighted_text(frame).replace(" ", "").trim() }

test "the letters are drawn in a border" {
  expect drawn((16, 5), []).text().trim() == """
    ╭──────────────╮
    │ T W O · G O  │
    │ Y A Y A X X  │
    │ H I L L X X  │
    ╰──────────────╯
    """
}

test "only the places are lit, at any spacing" {
  frame = drawn(each((16, 5), (22, 5), (28, 7), (200, 60)), [Place { row: 2, start: 0, end: 4 }])
  expect lit_letters(frame) == "HILL"
}

test "the name is lit on the birthday" {
  expect lit_letters(drawn((30, 9), [], is_birthday: true)) == "A\nL"
  expect lit_letters(drawn((30, 9), [])) == ""
}

test "a face is never drawn in part" {
  expect least_extent(Dimensions { columns: 6, rows: 3 }) == (16, 5)
  expect drawn(each((15, 5), (16, 4), (0, 0)), [], is_birthday: true).text().is_blank()
}
