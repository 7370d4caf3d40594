import random
import tasks
import server/scenarios { HostProcess, read_file, run_command, write_file }
import ./helpers { lit_words, right }
import ./scenes/driver {
  caption_end, expect_greeting, expect_on_7_january, letters_on, listed, quit, refusal, remember,
  save, screen, set_time, shows, start, wait_for,
}
import ./scenes/samples {
  expect_warning_from_s, make_family, olivia_in_2018, olivias_warning, save_olivia, start_olivia,
}
import ./scenes/saved_file { edit_favorites, favorites_file, read_favorites, stored_child }

// Runs a scene, in which the real main can be started on a simulated machine. Waiting takes no
// time there, and the clock starts at 09:00 on 1 March 2027.
pub fn play(scene: fn()) { scenarios.run(main, autostart: false, scene) }

test "the birthday begins at local midnight, while the clock runs" with scenarios {
  play(() => {
    clock = start(`TZ=XXX-14:59 Ann 2019-03-02 "{minutes} minute(s)"`)
    expect lit_words(screen(clock)) == "ONE MINUTE"
    _ = tasks.sleep(61s)
    expect lit_words(screen(clock)).contains("BIRTHDAY")
    quit(clock)
  })
}

test "if no layout is found, it says so, and the grid that it suggests works" with scenarios {
  set_time_limit(120s)
  play(() => {
    message = refusal("Olivia 2019-03-14 --grid 10x10", 1)
    option = message.strip_prefix("No layout was found for a grid of 10x10. Try a larger one: ")
    quit(start("Olivia 2019-03-14 {option else panic("{message}")}"))
  })
}

test "a mistake is explained before the screen opens" with scenarios {
  play(() => {
    expect refusal("' ' 2019-03-14", 2) == "can't use that name: it has no letters"
    expect refusal("Ann 2019-02-30", 2).starts_with("DATE must be a date")
    expect refusal("Ann 2019-03-14 soon", 2).starts_with(`can't use the phrase "soon": it needs`)
    expect refusal("Ann 2019-03-14 --phrases no.txt", 2).starts_with(`can't read "no.txt"`)
    for size in ["0x5", "5x101", "12", "axb"] {
      expect refusal("Ann 2019-03-14 --grid {size}", 2).starts_with("--grid must be columns")
    }
  })
}

test "a name runs downward in any script that can fill the cells" with scenarios {
  set_time_limit(120s)
  play(() => {
    (arguments, name, greeting) = each(
      ("נועה 2019-06-20", "נועה", "HAPPY BIRTHDAY"),
      (`Мария 2019-06-20 "today: с днём рождения"`, "МАРИЯ", "С ДНЁМ РОЖДЕНИЯ"),
    )

    clock = start(arguments)
    clock.type_text("b")
    wait_for(clock, "PREVIEW")
    expect_greeting(clock, greeting, name)
    quit(clock)
  })
}

test "it says so if there's no terminal" with scenarios {
  play(() => {
    expect refusal("Ann 2019-03-14", 1).starts_with("can't use the terminal")
  })
}

test "the terminal is put back after Ctrl-C or a signal" with scenarios {
  play(() => {
    clock = start("Ann 2019-03-14")
    by_signal = each(false, true)
    if by_signal { clock.signal(:term) } else { clock.type_text("\x03") }
    expect clock.wait_for_exit(10s) == if by_signal { 143 } else { 130 }
    expect clock.terminal_output().contains("\x1b[?1049l")
  })
}

test "anything extra with --list is a mistake, and so is a name with no date" with scenarios {
  play(() => {
    for extra in ["Ann", "Ann 2019-03-14", "--forget", "--grid 21x16", "--phrases own.txt"] {
      expect refusal("HOME=/home --list {extra}", 2) == "--list takes nothing else"
    }

    expect refusal("HOME=/home Ann", 2).starts_with("give a child's name and date")
  })
}

test "a file that's cut off stops each of the family's commands, and is left alone" with scenarios {
  set_time_limit(120s)
  play(() => {
    _ = make_family()
    whole = read_file(favorites_file) else panic("nothing was saved")
    half = whole[..whole.size / 2]
    write_file(favorites_file, half)
    for arguments in ["", "--list", "--forget Mia 2021-06-20"] {
      expect refusal("HOME=/home {arguments}", 1).contains("favorites.json is damaged: ")
      expect read_file(favorites_file) == half
    }
  })
}

test "s warns of a newer save, and replaces it only while the warning shows" with scenarios {
  set_time_limit(120s)
  play(() => {
    _ = remember(olivia_in_2018)
    clock = start("")
    _ = remember(`Olivia 2019-03-14 "1-365 days: almost {age}"`)
    expect_warning_from_s(clock)
    expect_on_7_january("", "ALMOST EIGHT")

    _ = tasks.sleep(16s)
    wait_for(clock, "Olivia's big day")
    expect_warning_from_s(clock)
    save(clock)
    expect_on_7_january("", "NEARLY NINE")
    quit(clock)
  })
}

test "s warns of a child who was forgotten, but not of a change to another" with scenarios {
  set_time_limit(120s)
  play(() => {
    set_time("2027-01-07T12:00:00")
    _ = remember("Olivia 2019-03-14")
    clock = start("")
    _ = remember("Noah 2021-06-20")
    for layout in [2, 3] {
      clock.type_text(right)
      wait_for(clock, "Layout {layout}")
      save(clock)
    }

    expect listed() == ["Olivia 2019-03-14: in 66 days", "Noah 2021-06-20: in 164 days"]
    expect run_command("HOME=/home --forget Olivia 2019-03-14").exit_code == 0
    expect_warning_from_s(clock)
    expect listed() == ["Noah 2021-06-20: in 164 days"]
    quit(clock)
  })
}

test "if two clocks save a new child at once, one of them is warned" with scenarios {
  set_time_limit(120s)
  play(() => {
    set_time("2027-01-07T12:00:00")
    years = [2018, 2019]
    clocks = years.map(year => start("Olivia {year}-03-14 '1-365 days: soon'"))
    for clock in clocks { clock.type_text("s") }
    _ = tasks.sleep(5s)

    winner = clocks.find_where(clock => shows(clock, "Saved")) else panic("neither was saved")
    wait_for(clocks[1 - winner], olivias_warning)
    expect listed() == ["Olivia {years[winner]}-03-14: in 66 days"]
    for clock in clocks { quit(clock) }
  })
}

test "each further change brings a new warning, which has its full time" with scenarios {
  set_time_limit(120s)
  play(() => {
    save_olivia(2018)
    clock = start_olivia(2017)
    save_olivia(2019)
    expect_warning_from_s(clock)

    // One of these goes back to what the clock first read.
    for year in [2020, 2018, 2021] {
      save_olivia(year)
      _ = tasks.sleep(10s)
      clock.type_text("s")
      _ = tasks.sleep(1s)
      wait_for(clock, "Olivia was changed elsewhere again. Pressing s again will replace that.")
      expect listed() == ["Olivia {year}-03-14: in 13 days"]
    }

    _ = tasks.sleep(10s)
    save(clock)
    expect listed() == ["Olivia 2017-03-14: in 13 days"]
    quit(clock)
  })
}

test "an s that was typed before the warning was drawn doesn't answer it" with scenarios {
  set_time_limit(120s)
  play(() => {
    clock = start_olivia(2018)
    save_olivia(2019)
    clock.type_text(each("ss", "sss", "sfs"))
    _ = tasks.sleep(1s)
    wait_for(clock, olivias_warning)
    expect listed() == ["Olivia 2019-03-14: in 13 days"]
    quit(clock)
  })
}

test "there's no warning if the file already holds what s would save" with scenarios {
  set_time_limit(120s)
  play(() => {
    clock = start_olivia(2019)
    save_olivia(2019)
    clock.type_text(each("s", "s{right}s"))
    _ = tasks.sleep(1s)
    wait_for(clock, "Saved")
    quit(clock)
  })
}

test "s warns of a child whom it couldn't read at the start" with scenarios {
  set_time_limit(120s)
  play(() => {
    save_olivia(2019)
    edit_favorites("by_child", "oops")
    clock = start_olivia(2018)
    edit_favorites("oops", "by_child")
    expect_warning_from_s(clock)
    quit(clock)
  })
}

// Each has a window, and the first two are the same child.
const children_in_windows = ["Al 2018-03-14", "Al 2019-03-14", "Bo 2019-03-14"]

type Step = press_s | change_layout | restart | forget | wait

// What's kept for one child: the name and date, and the grid.
type Version = absent | kept(Text, List<Text>)

// Returns what the file has for each child who's in it, by name.
fn versions_in_file() -> Map<Text, Version> {
  Map.of_pairs(read_favorites().map((key, stored) => {
    child = stored.child else panic("{key} has no child")
    expect key == "{child.name.upper_ascii()} 03-14"
    (child.name, Version.kept("{child.name} {child.born}", stored.rows))
  }))
}

// A running clock, with the version that it read or last saved, and any that it's warning of.
data Window { child: Text, clock: HostProcess, known: Version, warned_of: Version? = none }

fn Window.open(child: Str, known: Version) -> Window {
  Window { child, clock: start("{child} '1-365 days: go' 'today: hi' --grid 6x3"), known }
}

fn Window.press(self, key: Str) {
  @clock.type_text(key)
  _ = tasks.sleep(100ms)
}

test "whatever the clocks do, s replaces only what it knew of or has just warned of" (seed: u32)
    with scenarios {
  set_time_limit(120s)
  play(() => {
    var rng = random.new(seed)
    var kept = Map.of_pairs([("Al", Version.absent), ("Bo", Version.absent)])
    var windows = children_in_windows.map(child => Window.open(child, :absent))
    steps = List.filled(3, Step.press_s) + Step.all
    for _ in 0..20 {
      at = rng.below(windows.size)
      name = children_in_windows[at][..2]
      edit window = windows[at]
      edit held = kept.get(name) else panic("it's Al or Bo")
      match steps[rng.below(steps.size)] {
        :press_s => {
          own = Version.kept(window.child, letters_on(window.clock))
          window.press("s")
          if held == own or held == (window.warned_of else window.known) {
            wait_for(window.clock, "Saved")
            (held, window.known, window.warned_of) = (own, own, none)
          } else {
            wait_for(window.clock, "{name} was changed elsewhere")
            window.warned_of = held
          }
        }
        :change_layout => {
          window.press(right)
          window.warned_of = none
        }
        :restart => {
          quit(window.clock)
          window = Window.open(window.child, held)
        }
        :forget => {
          _ = run_command("HOME=/home --forget {window.child}")
          held = :absent
        }
        :wait => {
          _ = tasks.sleep(16s)
          for edit other in windows { other.warned_of = none }
        }
      }

      in_file = versions_in_file()
      for child, version in kept { expect (in_file.get(child) else :absent) == version }
    }
  })
}

test "the caption says if the year or the phrases aren't saved, and has no star" with scenarios {
  set_time_limit(120s)
  play(() => {
    set_time("2027-01-07T12:00:00")
    saved = remember(olivia_in_2018)
    for (arguments, said, end) in [
      ("Olivia 2019-03-14", "NEARLY EIGHT", "Layout 1 · not saved"),
      (`Olivia 2018-03-14 "1-365 days: {age}"`, "NINE", "Layout 1 · not saved"),
      ("OLIVIA 2018-03-14", "NEARLY NINE", "Layout 1 ★"),
    ] {
      clock = start(arguments)
      expect letters_on(clock) == saved and lit_words(screen(clock)) == said
      expect caption_end(clock) == end
      quit(clock)
    }

    corrected = start("Olivia 2019-03-14")
    save(corrected)
    expect caption_end(corrected) == "Layout 1 ★"
    quit(corrected)
    expect_on_7_january("", "NEARLY EIGHT")
  })
}

test "the caption goes by what this clock read, and a new child's has no mark" with scenarios {
  set_time_limit(120s)
  play(() => {
    new_child = start_olivia(2017)
    save_olivia(2018)
    (same, other) = (start_olivia(2018), start_olivia(2019))
    save_olivia(2019)
    for (clock, end) in [(new_child, "Layout 1"), (same, "Layout 1 ★")] {
      expect_warning_from_s(clock)
      expect caption_end(clock) == end
    }

    expect caption_end(other) == "Layout 1 · not saved"
  })
}

// The grid for the first of these can say the next three too.
const als_phrases = [
  "'1-365 days: go on' 'today: hi'",
  "'today: hi' '1-365 days: go on'",
  "'1-365 days: Go on!' 'today: hi'",
  "'1-365 days: go on' 'today: hi' 'today: hi'",
  "'1-365 days: up' 'today: hi'",
  "",
]

test "the caption tells what s would change, whatever the clock is started with" with scenarios {
  set_time_limit(120s)
  play(() => {
    _ = remember("Al 2019-03-14 {als_phrases[0]} --grid 6x3")
    before = read_file(favorites_file) else panic("nothing was saved")
    was = stored_child("AL 03-14")
    phrases = als_phrases[each(0..als_phrases.size)]
    clock = start("{each("Al 2019", "AL 2019", "Al 2018")}-03-14 {phrases} --grid 6x3")
    clock.type_text(each("", right, "{right}f"))
    _ = tasks.sleep(1s)
    end = caption_end(clock)

    save(clock)
    after = (read_file(favorites_file) else panic("it's gone")).replace(`: "AL"`, `: "Al"`)
    expect end.contains("★") == (after == before)

    now = stored_child("AL 03-14")
    expect end.ends_with(" · not saved") == (now.born != was.born or now.phrases != was.phrases)
    clock.type_text("f")
    wait_for(clock, "★")
    quit(clock)
  })
}
