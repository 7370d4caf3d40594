// The warning that s gives before it replaces a change that was made elsewhere.
import random
import tasks
import server/scenarios { HostProcess, read_file, run_command, write_file }
import ../helpers { down, left, right, up }
import ../main { play }
import ./driver {
  expect_on_7_january, letters_on, listed, quit, remember, save, set_time, shows, start, wait_for,
}
import ./samples {
  expect_warning_from_s, olivia_in_2018, olivias_warning, save_olivia, start_olivia,
}
import ./saved_file { edit_favorites, favorites_file, read_favorites }

test "s warns of a newer save, and replaces it only while the warning shows" with scenarios {
  set_time_limit(120s)
  play(() => {
    _ = remember(olivia_in_2018)
    clock = start("")
    _ = remember(`Olivia 2019-03-14 "1-365 days: almost {age}"`)
    expect_warning_from_s(clock)
    expect_on_7_january("", "ALMOST EIGHT")

    _ = tasks.sleep(16s)
    wait_for(clock, "Olivia's big day")
    expect_warning_from_s(clock)
    save(clock)
    expect_on_7_january("", "NEARLY NINE")
    quit(clock)
  })
}

test "s warns of a child who was forgotten, but not of a change to another" with scenarios {
  set_time_limit(120s)
  play(() => {
    set_time("2027-01-07T12:00:00")
    _ = remember("Olivia 2019-03-14")
    clock = start("")
    _ = remember("Noah 2021-06-20")
    for layout in [2, 3] {
      clock.type_text(right)
      wait_for(clock, "Layout {layout}")
      save(clock)
    }

    expect listed() == ["Olivia 2019-03-14: in 66 days", "Noah 2021-06-20: in 164 days"]
    expect run_command("HOME=/home --forget Olivia 2019-03-14").exit_code == 0
    expect_warning_from_s(clock)
    expect listed() == ["Noah 2021-06-20: in 164 days"]
    quit(clock)
  })
}

test "s warns of a child whom it couldn't read at the start" with scenarios {
  set_time_limit(120s)
  play(() => {
    save_olivia(2019)
    edit_favorites("by_child", "oops")
    clock = start_olivia(2018)
    edit_favorites("oops", "by_child")
    expect_warning_from_s(clock)
    quit(clock)
  })
}

test "if two clocks save a new child at once, one of them is warned" with scenarios {
  set_time_limit(120s)
  play(() => {
    set_time("2027-01-07T12:00:00")
    years = [2018, 2019]
    clocks = years.map(year => start("Olivia {year}-03-14 '1-365 days: soon'"))
    for clock in clocks { clock.type_text("s") }
    _ = tasks.sleep(5s)

    winner = clocks.find_where(clock => shows(clock, "Saved")) else panic("neither was saved")
    wait_for(clocks[1 - winner], olivias_warning)
    expect listed() == ["Olivia {years[winner]}-03-14: in 66 days"]
    for clock in clocks { quit(clock) }
  })
}

test "each further change brings a new warning, which has its full time" with scenarios {
  set_time_limit(120s)
  play(() => {
    save_olivia(2018)
    clock = start_olivia(2017)
    save_olivia(2019)
    expect_warning_from_s(clock)

    // One of these goes back to what the clock first read.
    for year in [2020, 2018, 2021] {
      save_olivia(year)
      _ = tasks.sleep(10s)
      clock.type_text("s")
      _ = tasks.sleep(1s)
      wait_for(clock, "Olivia was changed elsewhere again. Pressing s again will replace that.")
      expect listed() == ["Olivia {year}-03-14: in 13 days"]
    }

    _ = tasks.sleep(10s)
    save(clock)
    expect listed() == ["Olivia 2017-03-14: in 13 days"]
    quit(clock)
  })
}

test "an s that was typed before the warning was drawn doesn't answer it" with scenarios {
  set_time_limit(120s)
  play(() => {
    clock = start_olivia(2018)
    save_olivia(2019)
    clock.type_text(each("ss", "sss", "sfs"))
    _ = tasks.sleep(1s)
    wait_for(clock, olivias_warning)
    expect listed() == ["Olivia 2019-03-14: in 13 days"]
    quit(clock)
  })
}

test "there's no warning if the file already holds what s would save" with scenarios {
  set_time_limit(120s)
  play(() => {
    clock = start_olivia(2019)
    save_olivia(2019)
    clock.type_text(each("s", "s{right}s"))
    _ = tasks.sleep(1s)
    wait_for(clock, "Saved")
    quit(clock)
  })
}

test "going to another child ends a warning" with scenarios {
  set_time_limit(120s)
  play(() => {
    set_time("2027-01-07T12:00:00")
    for child in ["Olivia 2018-03-14", "Noah 2020-06-20"] { _ = remember(child) }
    clock = start("")
    for child in ["Olivia 2019-03-14", "Noah 2021-06-20"] { _ = remember(child) }
    before = read_file(favorites_file)

    for (keys, name) in [("", "Olivia"), (down, "Noah"), (up, "Olivia")] {
      clock.type_text("{keys}s")
      wait_for(clock, "{name} was changed elsewhere. Pressing s again will replace that.")
      expect read_file(favorites_file) == before
    }

    save(clock)
    expect listed() == ["Olivia 2018-03-14: in 66 days", "Noah 2021-06-20: in 164 days"]
    quit(clock)
  })
}

// Returns Olivia's own clock, which has just warned that her year of birth was changed.
fn warned_clock() -> HostProcess {
  set_time("2027-01-07T12:00:00")
  _ = remember("Olivia 2018-03-14")
  clock = start("Olivia 2018-03-14")
  _ = remember("Olivia 2019-03-14")
  expect_warning_from_s(clock)
  clock
}

test "a key that takes the warning off the screen ends it" with scenarios {
  set_time_limit(120s)
  play(() => {
    clock = warned_clock()
    for key in [left, "f", "b", "t"] {
      clock.type_text(key)
      _ = tasks.sleep(1s)
      expect not shows(clock, "changed elsewhere")
      expect_warning_from_s(clock)
    }

    quit(clock)
  })
}

test "a key that does nothing leaves the warning to be answered" with scenarios {
  set_time_limit(120s)
  play(() => {
    clock = warned_clock()
    clock.type_text(each("x", down))
    _ = tasks.sleep(1s)
    expect shows(clock, olivias_warning)
    save(clock)
    expect listed() == ["Olivia 2018-03-14: in 66 days"]
    quit(clock)
  })
}

test "a save that fails ends the warning" with scenarios {
  set_time_limit(120s)
  play(() => {
    clock = warned_clock()
    contents = read_file(favorites_file) else panic("nothing was saved")
    write_file(favorites_file, "oops")
    clock.type_text("s")
    wait_for(clock, "Not saved: ")
    write_file(favorites_file, contents)
    expect_warning_from_s(clock)
    quit(clock)
  })
}

// Each has a window, and the first two are the same child.
const children_in_windows = ["Al 2018-03-14", "Al 2019-03-14", "Bo 2019-03-14"]

type Step = press_s | change_layout | restart | forget | wait

// What's kept for one child: the name and date, and the grid.
type Version = absent | kept(Text, List<Text>)

// Returns what the file has for each child who's in it, by name.
fn versions_in_file() -> Map<Text, Version> {
  Map.of_pairs(read_favorites().map((key, stored) => {
    child = stored.child else panic("{key} has no child")
    expect key == "{child.name.upper_ascii()} 03-14"
    (child.name, Version.kept("{child.name} {child.born}", stored.rows))
  }))
}

// A running clock, with the version that it read or last saved, and any that it's warning of.
data Window { child: Text, clock: HostProcess, known: Version, warned_of: Version? = none }

fn Window.open(child: Str, known: Version) -> Window {
  Window { child, clock: start("{child} '1-365 days: go' 'today: hi' --grid 6x3"), known }
}

fn Window.press(self, key: Str) {
  @clock.type_text(key)
  _ = tasks.sleep(100ms)
}

test "whatever the clocks do, s replaces only what it knew of or has just warned of" (seed: u32)
    with scenarios {
  set_time_limit(120s)
  play(() => {
    var rng = random.new(seed)
    var kept = Map.of_pairs([("Al", Version.absent), ("Bo", Version.absent)])
    var windows = children_in_windows.map(child => Window.open(child, :absent))
    steps = List.filled(3, Step.press_s) + Step.all
    for _ in 0..20 {
      at = rng.below(windows.size)
      name = children_in_windows[at][..2]
      edit window = windows[at]
      edit held = kept.get(name) else panic("it's Al or Bo")
      match steps[rng.below(steps.size)] {
        :press_s => {
          own = Version.kept(window.child, letters_on(window.clock))
          window.press("s")
          if held == own or held == (window.warned_of else window.known) {
            wait_for(window.clock, "Saved")
            (held, window.known, window.warned_of) = (own, own, none)
          } else {
            wait_for(window.clock, "{name} was changed elsewhere")
            window.warned_of = held
          }
        }
        :change_layout => {
          window.press(right)
          window.warned_of = none
        }
        :restart => {
          quit(window.clock)
          window = Window.open(window.child, held)
        }
        :forget => {
          _ = run_command("HOME=/home --forget {window.child}")
          held = :absent
        }
        :wait => {
          _ = tasks.sleep(16s)
          for edit other in windows { other.warned_of = none }
        }
      }

      in_file = versions_in_file()
      for child, version in kept { expect (in_file.get(child) else :absent) == version }
    }
  })
}
