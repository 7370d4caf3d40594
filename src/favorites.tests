import sim
import system { FakeDisk, FakeEnv, FakeLog }
import tasks

with Env = FakeEnv { vars: Map.of_pairs([("HOME", "/home")]), arguments: [] },
  Fs, Disk, FileInfo, FileControl = FakeDisk.new(),
  Log = FakeLog.new()

const march = Date { year: 2019, month: 3, day: 14 }
const june = Date { year: 2021, month: 6, day: 1 }

// A grid with the name down its second column, and `letter` down its first.
fn sample(name: Str, letter: Char = 'X') -> Grid {
  spelled = words.spell_name(name)
  rows = ([grid.ornament] + spelled).map(own => "{letter}{own}".char_list())
  Grid.of(rows, spelled, NameStart { column: 1, row: 1 }) else panic("it's a grid")
}

// Saves as a clock that has just started would.
fn save_sample(name: Str, born: Date, letter: Char = 'X') {
  child = Child.new(name, born, ["today: {name} {letter}"])
  save(sample(name, letter), child, load().entry_of(child) catch _ { none })
}

fn favorite_of(name: Str, born: Date) -> Grid? {
  child = Child.new(name, born)
  load().kept_for(child).favorite(child.capitals)
}

fn phrases_of(name: Str, born: Date) -> List<Text>? {
  load().entry_of(Child.new(name, born))?.phrases()
}

test "a favorite comes back as it was, until it's replaced" {
  name = each("Ann", "Zoë O'Neil", "../小明")
  expect favorite_of(name, march) is none
  save_sample(name, march)
  expect favorite_of(name, march) == sample(name)
  expect favorite_of(name, Date { ..march, year: 2027 }) == sample(name)
  save_sample(name, march, 'Y')
  expect favorite_of(name, march) == sample(name, 'Y')
}

test "each child has their own" {
  save_sample("Ann", march)
  save_sample("Bo", march)
  save_sample("Ann", june, 'Y')
  expect favorite_of("Ann", march) == sample("Ann") and favorite_of("Bo", march) == sample("Bo")
  expect favorite_of("Ann", june) == sample("Ann", 'Y') and favorite_of("Bo", june) is none
}

test "saving again replaces the name as typed, the date and the phrases" {
  save_sample("Ann", march)
  expect phrases_of("ANN", march) == ["today: Ann X"] and phrases_of("Ann", june) is none

  child = Child.new(" ann", Date { ..march, year: 2020 })
  save(sample("Ann"), child, load().entry_of(child))
  expect load().by_child.values().map(saved => saved.child)
    == [SavedChild { name: " ann", born: "2020-03-14", phrases: [] }]
}

test "a damaged file is reported and never overwritten" {
  save_sample("Ann", march)
  damaged = each("", `{"by_child":`, `{"by_child":{},"newer":1}`)
  io.save(file(), damaged)
  expect favorite_of("Ann", march) fails Trouble { .. }
  expect save_sample("Bo", march) fails Trouble { .. }
  expect forget(Child.new("Ann", march)) fails Trouble { .. }
  _ = favorite_of("Ann", march) catch e {
    expect "{e}".contains("favorites.json is damaged: ")
    none
  }

  expect io.read_text(file()) == damaged
}

test "a grid that was edited to misspell the name is refused" {
  save_sample("Ann", march)
  io.save(file(), io.read_text(file()).replace("XA", "XE"))
  expect favorite_of("Ann", march) fails Trouble { .. }
}

test "clocks that save at once, on a failing disk, lose no favorite" {
  save_sample("Ann", march)
  names = ["Bo", "Cy", "Di"]
  were_saved = simulate(() => tasks.map(names, name => {
    save_sample(name, march) catch _ { return false }
    true
  }))

  Disk.restart(Sim.below(9))
  expect favorite_of("Ann", march) == sample("Ann")
  for at, name in names {
    if were_saved[at] { expect favorite_of(name, march) == sample(name) }
  }
}

test "of clocks that save one child at once, on a failing disk, at most one succeeds" {
  ann = Child.new("Ann", march)
  if each(false, true) { save_sample("Ann", march) }
  known = load().entry_of(ann)
  outcomes = simulate(() => tasks.map(['B', 'C', 'D'], letter => {
    save(sample("Ann", letter), ann, known) catch _ { return none }
    some(letter)
  }))

  Disk.restart(Sim.below(9))
  for letter in outcomes.filter_map(outcome => outcome) {
    expect favorite_of("Ann", march) == sample("Ann", letter)
  }
}

test "a save that's cut off at any point leaves the old favorite or the new, and the others" {
  save_sample("Ann", march)
  save_sample("Bo", march)
  simulate(only: [:crash], () => sim.with_crashes(() => {
    // After a crash this starts again, as the clock does when the power comes back.
    Disk.restart(Sim.below(3))
    expect favorite_of("Ann", march) == sample("Ann")
    expect [sample("Bo"), sample("Bo", 'Y')].has(favorite_of("Bo", march) else panic("it's lost"))
    save_sample("Bo", march, 'Y')
  }))

  expect favorite_of("Bo", march) == sample("Bo", 'Y')
}

test "forgetting one child while others are saved and forgotten, on a failing disk, loses no other" {
  for name in ["Ann", "Bo", "Cy"] { save_sample(name, march) }
  were_done = simulate(() => tasks.map(["Bo", "Cy", "Di"], name => {
    if name != "Di" {
      return forget(Child.new(name, march)) catch _ { false }
    }

    save_sample(name, march) catch _ { return false }
    true
  }))

  Disk.restart(Sim.below(9))
  expect favorite_of("Ann", march) == sample("Ann") and phrases_of("Ann", march) == ["today: Ann X"]
  if were_done[0] { expect favorite_of("Bo", march) is none }
  if were_done[1] { expect favorite_of("Cy", march) is none }
  if were_done[2] { expect favorite_of("Di", march) == sample("Di") }
}

test "a file that can't be opened isn't taken for a missing one" {
  io.make_folders(file())
  expect favorite_of("Ann", march) fails Trouble { .. }
  expect save_sample("Ann", march) fails Trouble { .. }
  expect forget(Child.new("Ann", march)) fails Trouble { .. }
}

test "a file from the first version can still be read" {
  io.make_folders(folder())
  io.save(
    file(),
    `{"by_child":{"AL 03-14":{"rows":["X ","XA","XL"],"name_column":1,"name_row":1}}}`,
  )
  expect favorite_of("Al", march) == sample("Al")

  // Another child's save leaves it as an older favorite.
  save_sample("Bo", march)
  expect favorite_of("Al", march) == sample("Al") and phrases_of("Al", march) is none
}
