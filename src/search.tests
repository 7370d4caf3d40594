import ./helpers { quick, script_of, tiny_script }

fn column_of(found: Grid) -> Text {
  words.as_text(found.rows.map(row => row[found.name_start.column]))
}

test "the standard phrases fit the standard grid around any name" {
  set_time_limit(120s)
  name = each("J", "ZOË", "小明", "ANNA LEE", "MARY-ELIZABETH", "QQQQQQQQQQQQQQQ")
  found = find(script_of(name), standard_size, 1) else panic("no layout")
  expect found.size == standard_size and column_of(found).trim() == name
  expect found.rows.all(row => not row.has(vacant))
}

test "words run through most of an ordinary name" {
  set_time_limit(120s)
  script = script_of("Olivia")
  found = find(script, standard_size, 1) else panic("no layout")
  places = script.sentences.flat_map(sentence => found.lights(sentence) else panic("not found"))
  crossing = places.filter(place => place.start <= found.name_start.column < place.end)
  expect Set.of(crossing.map(place => place.row)).size >= 5
}

test "a grid that's only large enough if letters are shared" {
  script = script_of("Te", ["1 day: two", "2-365 days: one", "today: net"])
  found = find(script, Dimensions { columns: 5, rows: 2 }, 1, quick) else panic("no layout")
  expect column_of(found) == "TE"
}

test "a seed always gives the same layout, and another seed a new one" {
  script = tiny_script("Ann")
  expect find(script, standard_size, 1, quick) == find(script, standard_size, 1, quick)
  expect find(script, standard_size, 1, quick) != find(script, standard_size, 2, quick)
}

test "there's no layout if the name, a word or all the words are too much" {
  (columns, rows) = each((50, 5), (8, 50), (12, 12))
  expect find(script_of("Olivia"), Dimensions { columns, rows }, 1, quick) is none
}

fn random_word(edit rng: Rng) -> Text {
  List.filled_by(rng.between(1, 4), _ => ["A", "B", "D"][rng.below(3)]).join("")
}

// `find` panics if the packing and the grid ever disagree about what fits.
test "any phrases, in any small grid, give a true layout or none" (seed: u32) {
  set_time_limit(120s)
  var rng = random.new(seed)
  lines = ["today", "today", "1-365 days", "9 days"].map(when => {
    text = List.filled_by(rng.between(1, 3), _ => random_word(edit rng)).join(" ")
    "{when}: {text}"
  })

  name = random_word(edit rng)
  size = Dimensions { columns: rng.between(1, 10), rows: rng.between(1, 8) }
  effort = Effort { attempts: 3, work_per_attempt: 5_000 }
  found = find(script_of(name, lines.map(line => line[..])), size, seed, effort) else return
  expect found.size == size and column_of(found).trim() == name
}

test "the larger grid that's suggested works" {
  set_time_limit(120s)
  (columns, rows) = each((1, 1), (12, 12), (100, 2), (3, 100))
  script = script_of("Olivia")
  larger = larger_size(script, Dimensions { columns, rows }, 1, quick) else panic("no suggestion")
  expect find(script, larger, 1, quick) is not none
  expect larger.columns <= max(columns, 9) + 14 and larger.rows <= max(rows, 6) + 10
}

test "a long name asks only for more rows" {
  larger = larger_size(tiny_script("Maximiliana-Wilhelmina"), standard_size, 1, quick)
  expect larger == Dimensions { columns: 19, rows: 22 }
}

test "nothing is suggested if the largest grid is too small" {
  expect larger_size(tiny_script("A".repeat(101)), standard_size, 1, quick) is none
  expect larger_size(tiny_script("Al"), Dimensions { columns: 100, rows: 100 }, 1, quick) is none
}

// The sentences whose words cross every letter of the name, on a day that isn't the birthday.
fn giveaways(found: Grid, script: Script) -> Int {
  script.sentences.count(sentence => {
    places = found.lights(sentence) else panic("not found")
    crossing = places.count(place => place.start <= found.name_start.column < place.end)
    not sentence.is_greeting and crossing == found.name.size
  })
}

test "no other day's words light the whole of a short name" {
  set_time_limit(120s)
  script = script_of("Ed")
  expect giveaways(find(script, standard_size, 3) else panic("no layout"), script) == 0
}

test "even a name that's easy to cross gets a layout that keeps it for the day" {
  set_time_limit(120s)
  script = script_of(each("E", "N", "O", "T", "En", "Nee"))
  for seed in 1..=3 {
    found = find(script, Dimensions { columns: 22, rows: 17 }, seed, quick) else panic("no layout")
    expect giveaways(found, script) == 0
  }
}

test "a name's punctuation isn't all that stays dark on another day" {
  set_time_limit(120s)
  (name, letters) = each(("E.T.", 2), ("'E", 1), ("(N)", 1), ("...", 3))
  script = script_of(name)
  for seed in 1..=3 {
    found = find(script, Dimensions { columns: 22, rows: 17 }, seed, quick) else panic("no layout")
    for sentence in script.sentences.filter(sentence => not sentence.is_greeting) {
      places = found.lights(sentence) else panic("not found")
      expect places.count(place => place.start <= found.name_start.column < place.end) < letters
    }
  }
}

// With so few letters, a word of one is nearly always in the name too.
test "in any new layout, each word of a greeting has a cell outside the name's column" (seed: u32) {
  set_time_limit(120s)
  var rng = random.new(seed)
  lines = ["today", "today", "1-365 days"].map(when => {
    text = List.filled_by(rng.between(1, 4), _ => random_word(edit rng)).join(" ")
    "{when}: {text}"
  })

  script = script_of(random_word(edit rng), lines.map(line => line[..]))
  size = Dimensions { columns: rng.between(3, 12), rows: rng.between(4, 8) }
  found = find(script, size, seed, Effort { attempts: 3, work_per_attempt: 5_000 }) else return
  for greeting in script.sentences.filter(sentence => sentence.is_greeting) {
    for place in found.lights(greeting) else panic("not found") {
      expect place.start < found.name_start.column or place.end - 1 > found.name_start.column
    }
  }
}

// Typed number words are the likeliest to confuse the order.
test "a count and an age, among any words and in any order, get a layout" (seed: u32) {
  set_time_limit(120s)
  var rng = random.new(seed)
  fillers = ["a", "one", "twenty", "day(s)"]
  lines = ["2-3 days", "21 days", "today"].map(when => {
    var typed = List.filled_by(rng.below(4), _ => fillers[rng.below(4)])
    typed.push(`{age}`)
    if when != "today" { typed.push(`{days}`) }
    rng.shuffle(edit typed)

    // A phrase is refused unless it has a word between the two.
    between = "} {fillers[rng.below(4)]} \{"
    "{when}: {typed.join(" ").replace(`} {`, between)}"
  })

  script = script_of("Kiki", lines.map(line => line[..]))
  effort = Effort { attempts: 3, work_per_attempt: 5_000 }
  expect find(script, Dimensions { columns: 40, rows: 40 }, seed, effort) is not none
}
