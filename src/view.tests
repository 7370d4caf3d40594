// A Session runs the view with no terminal.
import unicode
import ./app { Setup, set_message }
import ./grid { Dimensions }
import ./helpers {
  cells_on, down, left, lit_name, lit_words, lit_words_apart_from_name, moment, name_column, right,
  setup_of, tiny_setup, up,
}
import ./search

const roomy = Dimensions { columns: 22, rows: 17 }

type Kitchen {
  family: Family,
  session: ui.Session,
  is_disk_full: Bool = false,
  elsewhere: Entry? = none,
}

fn Kitchen.of(take app: App, window: (Int, Int) = (80, 24)) -> Kitchen {
  Kitchen { family: Family.new([app], Moment.epoch()), session: ui.Session.new(window) }
}

fn Kitchen.new(name: Str = "Olivia", window: (Int, Int) = (80, 24)) -> Kitchen {
  Kitchen.of(App.new(setup_of(name), roomy), window)
}

fn Kitchen.frame(edit self, now: Moment) -> tui.Frame {
  @session.render((edit provider) => with ui.View = edit provider {
    show(edit @family, now, (_, _, expected) => {
      if @is_disk_full { fail Trouble { message: "the disk is full" } }
      if @elsewhere is some(entry) and entry != expected { fail ChangedElsewhere { entry } }
    })
  })
}

test "the lit letters say how long remains" {
  var kitchen = Kitchen.new()
  frame = kitchen.frame(moment("2027-01-06T12:00:00Z"))
  expect lit_words(frame) == "SIXTY SEVEN SLEEPS TO GO"
  expect frame.text().contains("Olivia's big day is Sunday 14 March")
  expect lit_words(kitchen.frame(moment("2027-01-06T12:00:08Z"))) == "ABOUT TEN WEEKS UNTIL CAKE"
  expect lit_words(kitchen.frame(moment("2027-03-13T23:59:12Z"))) == "ONE SLEEP TO GO"
  expect lit_words(kitchen.frame(moment("2027-03-13T23:59:20Z"))) == "ONLY ONE MINUTE TO GO"
}

test "the caption has the name as it was typed, on one line" {
  (name, shown) = each(("zoë McCoy", "zoë McCoy"), ("Anna\nLee", "Anna Lee"))
  var kitchen = Kitchen.new(name)
  expect kitchen.press("").text().contains("{shown}'s big day is Sunday 14 March · Layout 1")
}

test "all year, the screen lights the sentence and nothing else" {
  set_time_limit(120s)
  var kitchen = Kitchen.new()
  birthday = moment("2028-03-14T00:00:00Z")
  days = List.filled_by(365, day => birthday - 24h * (day + 1))
  minutes = List.filled_by(59, minute => birthday - 1m * (minute + 1))
  hours = List.filled_by(24, hour => birthday - 1h * (hour + 1))
  for start in days + minutes + hours {
    for now in [start, start + 8s, start + 16s] {
      expect lit_words(kitchen.frame(now)) == kitchen.family.current().reading(now).sentence.text()
    }
  }
}

test "on the day, the name lights up down its column, with a greeting" {
  name = each("Olivia", "Zoë", "Mary-Jane")
  var kitchen = Kitchen.new(name)
  frame = kitchen.frame(moment("2027-03-14T00:00:00Z"))
  expect lit_name(frame) == unicode.upper(name)
  expect name_column(cells_on(frame)) == kitchen.family.current().layout().name_start.column
  expect lit_words(frame).words().filter(word => word.char_count() > 1) == ["HAPPY", "BIRTHDAY"]
}

test "the face is centered, with as much room for each letter as the window allows" {
  var kitchen = Kitchen.new()
  frame = kitchen.frame(noon)

  // Three columns for each of 22 letters, and four for the border, leave ten of the 80.
  letters = cells_on(frame)[0].map(cell => " {cell.letter} ").join("")
  expect frame.text().contains("\n     │ {letters} │")
}

test "a small window gets the sentence as text, and the size that would do" {
  now = moment("2027-03-14T00:00:00Z")
  var small = Kitchen.new(window: each((47, 21), (48, 20))), enough = Kitchen.new(window: (48, 21))
  text = small.frame(now).text()
  expect text.contains("HAPPY BIRTHDAY") and text.contains("OLIVIA") and text.contains("48x21")
  expect lit_words(enough.frame(now)).contains("BIRTHDAY")
}

test "whatever the message, only a window that's too small is told to grow" {
  now = moment("2027-01-06T12:00:00Z")
  var kitchen = Kitchen.new()
  (columns, rows) = (each(47, 48, 49, 80), each(20, 21, 22, 24))
  is_large_enough = columns >= 48 and rows >= 21
  kitchen.session.resize((columns, rows))
  for length in 0..80 {
    set_message(edit kitchen.family.current(), "news ".repeat(length).trim())
    frame = kitchen.frame(now)
    expect frame.text().contains("48x21") == not is_large_enough

    // The message is never cut, and the grid only gives way to one that takes over two rows.
    expect frame.text().count("news") == length
    if is_large_enough and length <= 2 * ((columns + 1) / 5) {
      expect lit_words(frame) == "SIXTY SEVEN SLEEPS TO GO"
    } else {
      expect (lit_words(frame) + frame.text()).contains("SIXTY SEVEN SLEEPS TO GO")
    }
  }
}

const noon = moment("2027-01-06T12:00:00Z")

// Types the keys after a short pause.
fn Kitchen.press(edit self, keys: Str, now: Moment = noon) -> tui.Frame {
  @session.advance(100ms)
  _ = @frame(now)
  @session.send_keys(keys)
  @frame(now)
}

test "the arrows try other layouts and come back" {
  var kitchen = Kitchen.new()
  first = kitchen.press(left).text()
  second = kitchen.press(each(right, " "))
  expect second.text().contains("Layout 2") and lit_words(second) == "SIXTY SEVEN SLEEPS TO GO"
  expect second.text().replace("Layout 2", "Layout 1") != first
  expect kitchen.press(left).text() == first
  expect kitchen.press(right).text() == second.text()
}

test "a held key doesn't pile up searches" {
  var kitchen = Kitchen.new()
  expect kitchen.press(right.repeat(50)).text().contains("Layout 2")
  expect kitchen.press(right).text().contains("Layout 3")
}

test "if no other layout is found, it says so for a while and keeps the old one" {
  // With so little effort, a tight grid fits for some seeds and not for others.
  effort = search.Effort { attempts: 1, work_per_attempt: 1 }
  setup = Setup { ..tiny_setup("Al"), effort, is_in_family_clock: each(false, true) }
  tight = search.larger_size(setup.script, Dimensions { columns: 1, rows: 1 }, 1, effort)
  var kitchen = Kitchen.of(App.new(setup, tight else panic("no size")))

  for _ in 0..50 {
    before = copy kitchen.family.current().layout()
    frame = kitchen.press(right)
    if not frame.text().contains("No layout was found") { continue }

    expect frame.text().contains("--grid") and lit_words(frame) == "SOON"
    expect frame.text().contains("name and date") == setup.is_in_family_clock
    expect kitchen.family.current().layout() == before
    kitchen.session.advance(15s)
    expect kitchen.press("").text().contains("Al's big day")
    return
  }

  panic("every seed found a layout")
}

test "s saves a favorite, and f goes back to it" {
  var kitchen = Kitchen.new()
  expect kitchen.press("f").text().contains("no favorite yet")
  expect kitchen.press("{right}s").text().contains("Saved")
  expect not kitchen.press(right).text().contains("★")
  expect kitchen.press("f").text().contains("Layout 2 ★")
}

test "saving doesn't hide the grid in a window of the size that was asked for" {
  var kitchen = Kitchen.new(window: (48, 21))
  expect lit_words(kitchen.press("b")).contains("BIRTHDAY")
  frame = kitchen.press("s")
  expect frame.text().contains("Saved") and lit_words(frame).contains("BIRTHDAY")
}

test "a save that fails says so, and makes no favorite" {
  var kitchen = Kitchen.new()
  kitchen.is_disk_full = true
  expect kitchen.press("s").text().contains("Not saved: the disk is full")
  expect not kitchen.family.current().is_on_favorite()
}

test "an s that was typed while the save kept the screen frozen doesn't answer its warning" {
  var kitchen = Kitchen.new()
  kitchen.elsewhere =
    Entry.of(kitchen.family.current().layout(), kitchen.family.current().setup.child)
  _ = kitchen.press("s")
  kitchen.session.advance(3s)
  kitchen.session.send_keys("s")
  expect kitchen.frame(noon).text().contains("Olivia was changed elsewhere.")
  expect kitchen.press("s").text().contains("Saved")
}

test "b previews the birthday, until it's pressed again" {
  var kitchen = Kitchen.new()
  preview = kitchen.press("b{right}s")
  expect lit_name(preview) == "OLIVIA"
  expect name_column(cells_on(preview)) == kitchen.family.current().layout().name_start.column
  expect preview.text().contains("PREVIEW")
  expect lit_words(kitchen.press("b")) == "SIXTY SEVEN SLEEPS TO GO"
}

test "MAKE A WISH has an A of its own, in the first six layouts of a name with an A" {
  set_time_limit(120s)
  name = each("Sophia", "Ava", "Noah")
  setup = Setup { ..setup_of(name), effort: search.Effort {} }
  var kitchen = Kitchen.of(App.new(setup, none))
  for layout in 1..=6 {
    if layout > 1 { _ = kitchen.press(right) }
    expect lit_words_apart_from_name(kitchen.press("b")) == "HAPPY BIRTHDAY"
    kitchen.session.advance(2s)
    frame = kitchen.press("")
    expect lit_words_apart_from_name(frame) == "MAKE A WISH"
    expect lit_name(frame) == unicode.upper(name) and frame.text().contains("Layout {layout}")
    expect cells_on(frame).map(row => row.size) == List.filled(15, 19)
    _ = kitchen.press("b")
  }
}

test "a preview is marked as one, and ends by itself" {
  var kitchen = Kitchen.new(), seen = Set<Text>()
  var frame = kitchen.press(each("b", "t"))
  for _ in 0..30 {
    if frame.text().contains("PREVIEW") {
      seen.add(lit_words(frame))
    } else {
      expect lit_words(frame) == "SIXTY SEVEN SLEEPS TO GO"
    }

    kitchen.session.advance(2s)
    frame = kitchen.press("")
  }

  expect not frame.text().contains("PREVIEW") and seen.any(said => said.contains("BIRTHDAY"))
}

test "whatever is pressed, in any window, the clock keeps going" (
  choices: List<u8>,
  window: (u8, u8),
) {
  set_time_limit(120s)
  effort = search.Effort { attempts: 1, work_per_attempt: 1_000 }
  app = App.new(Setup { ..tiny_setup("Al"), effort }, Dimensions { columns: 9, rows: 4 })
  var kitchen = Kitchen.of(app, (window.0, window.1))
  keys = [left, right, "s", "f", "b", "t", "x"]
  for choice in choices.first_items(20) { _ = kitchen.press(keys[choice % keys.size]) }

  kitchen.session.resize((80, 24))
  expect kitchen.family.current().is_previewing() or lit_words(kitchen.press("")) == "SOON"
}

// Al and Bo share the next birthday, and Al's turn begins at noon.
fn Kitchen.of_family() -> Kitchen {
  apps = [("Cy", "2019-06-20"), ("Bo", "2019-03-14"), ("Al", "2019-03-14")].map(((name, born)) => {
    phrases = ["\{days} for {name}", "today: yay"]
    setup = setup_of(name, phrases.map(line => line[..]), born)
    App.new(Setup { ..setup, is_in_family_clock: true }, roomy)
  })

  var kitchen = Kitchen { family: Family.new(apps, noon), session: ui.Session.new((80, 24)) }
  _ = kitchen.frame(noon)
  kitchen
}

// Returns the screen once the view has had a beat at this time.
fn Kitchen.beat_at(edit self, now: Moment) -> tui.Frame {
  @session.advance(beat)
  @frame(now)
}

fn whose(frame: tui.Frame) -> Text { lit_words(frame).words().last() else panic("nothing is lit") }

test "the arrows go through the family in order, and wrap around" {
  var kitchen = Kitchen.of_family()
  expect [down, down, down, up, up].map(key => whose(kitchen.press(key))).join(" ")
    == "BO CY AL CY BO"
  expect kitchen.press("")
    .text()
    .contains("↑↓ children · ←→ layouts · s save · f favorite · b birthday · t tour · q quit")
}

test "up and down end a preview, and each child stays on the same layout" {
  var kitchen = Kitchen.of_family()
  second = kitchen.press(right).text()
  expect kitchen.press(each("b", "t")).text().contains("PREVIEW")
  (away, back) = each((down, up), (up, down))
  other = kitchen.press(away).text()
  expect other.contains("Layout 1") and not other.contains("PREVIEW")
  expect kitchen.press(back).text() == second and second.contains("Layout 2")
}

test "up and down do nothing in one child's own clock" {
  var kitchen = Kitchen.new()
  before = kitchen.press("bf").text()
  expect kitchen.press(each(up, down)).text() == before and not before.contains("↑")
}

test "a key that the clock knows holds the child for a minute after the last one" {
  var kitchen = Kitchen.of_family()
  _ = kitchen.press("f", noon)
  key = each(left, right, " ", "s", "f", "b", "t", down + up, "x")
  _ = kitchen.press(key, noon + 40s)
  held_until = noon + if key == "x" { 60s } else { 100s }

  // Without the hold, Bo's turns would begin at 30 and 90 seconds.
  for now in [noon + 45s, noon + 59s, noon + 95s, noon + 99.999s, noon + 100s] {
    _ = kitchen.beat_at(now)
    expect kitchen.family.shown(now).setup.child.name == if now < held_until { "Al" } else { "Bo" }
  }
}

test "a hold and its preview end if the computer sleeps, or its clock is set back" {
  var kitchen = Kitchen.of_family()
  expect kitchen.press("{up}t").text().contains("PREVIEW")
  expect whose(kitchen.beat_at(noon + each(1h, -1h))) == "AL"
  expect lit_words(kitchen.press(up, noon + 1s)) == "ONE HUNDRED SIXTY FIVE FOR CY"
}

test "a key acts on the child who's on the screen, even if the turn has just ended" {
  var kitchen = Kitchen.of_family()
  expect whose(kitchen.beat_at(noon + 29.9s)) == "AL"
  kitchen.session.send_keys("s")
  frame = kitchen.frame(noon + 30.1s)
  expect whose(frame) == "AL" and frame.text().contains("Saved")
}

test "those who are left out are named first, whoever's turn it is, until a key is pressed" {
  var kitchen = Kitchen.of_family()
  kitchen.family.notice = "Di is left out"
  set_message(edit kitchen.family.current(), "Al's own news")
  expect kitchen.beat_at(noon).text().contains("Di is left out")
  expect kitchen.beat_at(noon + 30s).text().contains("Di is left out")
  _ = kitchen.beat_at(noon + 60s)

  if each(true, false) {
    expect kitchen.press("s", noon + 60s).text().contains("Saved")
  } else {
    for expected in ["Al's own news", "Al's big day"] {
      kitchen.session.advance(15s)
      expect kitchen.frame(noon + 60s).text().contains(expected)
    }
  }
}

fn Kitchen.of_ages(born: Str) -> Kitchen {
  Kitchen.of(App.new(setup_of("Al", [`1-365 days: nearly {age}`, `today: now {age}`], born), roomy))
}

fn Kitchen.said_at(edit self, time: Str) -> Text {
  lit_words_apart_from_name(@frame(moment("{time}Z")))
}

test "the age goes up at the midnight that ends the birthday, and not at the new year" {
  var kitchen = Kitchen.of_ages("2019-03-14")
  expect kitchen.said_at("2027-03-13T23:59:59") == "NEARLY EIGHT"
  expect kitchen.said_at("2027-03-14T00:00:00") == "NOW EIGHT"
  expect kitchen.said_at("2027-03-14T23:59:59") == "NOW EIGHT"
  expect kitchen.said_at("2027-03-15T00:00:00") == "NEARLY NINE"
  expect kitchen.said_at("2028-01-01T00:00:00") == "NEARLY NINE"
}

test "one grid has every age, and something else to say before the first and after the last" {
  var kitchen = Kitchen.of_ages("2020-02-29")
  for age in 1..=99 {
    in_words = words.of_number(age).map(word => words.as_text(word)).join(" ")
    expect kitchen.said_at("{2020 + age}-02-27T12:00:00") == "NEARLY {in_words}"
  }

  expect kitchen.said_at("{each(1999, 2121)}-02-28T12:00:00") == "HAPPY BIRTHDAY"
  expect kitchen.said_at("{each(2020, 2120)}-02-27T12:00:00") == "TWO DAYS TO GO"
}

test "a preview has the age for the birthday that's being counted to, at every stop" {
  var kitchen = Kitchen.of_ages("2019-03-14"), seen = Set<Text>()
  (time, age) = each(("03-13", "EIGHT"), ("03-14", "EIGHT"), ("03-15", "NINE"))
  now = moment("2027-{time}T12:00:00Z")
  var frame = kitchen.press("t", now)
  while frame.text().contains("PREVIEW") {
    seen.add(lit_words_apart_from_name(frame))
    kitchen.session.advance(2s)
    frame = kitchen.press("", now)
  }

  expect seen.keys() == ["NEARLY {age}", "NOW {age}"]
}
