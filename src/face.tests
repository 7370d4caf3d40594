import extra/term_ui as ui
import ./grid { NameStart }
import ./words

fn drawn(size: (Int, Int), places: [Place], is_birthday: Bool = false) -> Frame {
  rows = ["TWO GO", "YAYAXX", "HILLXX"].map(row => row.char_list())
  sample = Grid.of(rows, words.spell("AL"), NameStart { column: 3, row: 1 }) else panic("no grid")
  var frame = Frame.new(size)
  Face { grid: sample, places, is_birthday, beat: 0 }.draw(edit frame)
  frame
}

fn lit_letters(frame: Frame) -> Text { ui.highlighted_text(frame).replace(" ", "").trim() }

test "the letters are drawn in a border" {
  expect drawn((16, 5), []).text().trim() == """
    ╭──────────────╮
    │ T W O · G O  │
    │ Y A Y A X X  │
    │ H I L L X X  │
    ╰──────────────╯
    """
}

test "only the places are lit, at any spacing" {
  frame = drawn(each((16, 5), (22, 5), (28, 7), (200, 60)), [Place { row: 2, start: 0, end: 4 }])
  expect lit_letters(frame) == "HILL"
}

test "the name is lit on the birthday" {
  expect lit_letters(drawn((30, 9), [], is_birthday: true)) == "A\nL"
  expect lit_letters(drawn((30, 9), [])) == ""
}

test "a face is never drawn in part" {
  expect least_extent(Dimensions { columns: 6, rows: 3 }) == (16, 5)
  expect drawn(each((15, 5), (16, 4), (0, 0)), [], is_birthday: true).text().is_blank()
}

// Every lit character on the screen, with its row and column there.
fn lit_characters(frame: Frame) -> List<(Int, Int, Char)> {
  var found = List<(Int, Int, Char)>()
  for y, row in frame.runs() {
    var x = 0
    for run in row {
      for char in run.text.chars {
        if run.style.reverse and char != ' ' { found.push((y, x, char)) }
        x += unicode.char_width(char)
      }
    }
  }

  found
}

test "in any window that's large enough, the whole name stands in one column" (
  extra: (u8, u8),
  beat: u8,
) {
  name = words.spell_name(each("Zoë", "Mary-Jane", "Anna Lee", "小明", "王 Li"))
  rows = ([grid.ornament] + name).map(letter => "小X{letter}明".char_list())
  sample = Grid.of(rows, name, NameStart { column: 2, row: 1 }) else panic("no grid")
  (columns, lines) = least_extent(sample.size)
  var frame = Frame.new((columns + extra.0 % 40, lines + extra.1 % 30))
  Face { grid: sample, places: [], is_birthday: true, beat }.draw(edit frame)

  shown = lit_characters(frame)
  expect shown.map(((_, _, char)) => char) == name.filter(letter => letter != ' ')
  for at in 1..shown.size {
    // Centering may put a wide letter one column to the left of a narrow one.
    slack = (unicode.char_width(shown[at].2) - unicode.char_width(shown[0].2)).abs()
    expect shown[at].0 > shown[at - 1].0 and (shown[at].1 - shown[0].1).abs() <= slack
  }
}
