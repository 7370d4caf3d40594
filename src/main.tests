import tasks
import server/scenarios { read_file, write_file }
import ./helpers { lit_words, right }
import ./scenes/driver {
  caption_end, expect_greeting, expect_on_7_january, letters_on, quit, refusal, remember, save,
  screen, set_time, start, wait_for,
}
import ./scenes/samples {
  expect_warning_from_s, make_family, olivia_in_2018, save_olivia, start_olivia,
}
import ./scenes/saved_file { favorites_file, stored_child }

// Runs a scene, in which the real main can be started on a simulated machine. Waiting takes no
// time there, and the clock starts at 09:00 on 1 March 2027.
pub fn play(scene: fn()) { scenarios.run(main, autostart: false, scene) }

test "the birthday begins at local midnight, while the clock runs" with scenarios {
  play(() => {
    clock = start(`TZ=XXX-14:59 Ann 2019-03-02 "{minutes} minute(s)"`)
    expect lit_words(screen(clock)) == "ONE MINUTE"
    _ = tasks.sleep(61s)
    expect lit_words(screen(clock)).contains("BIRTHDAY")
    quit(clock)
  })
}

test "if no layout is found, it says so, and the grid that it suggests works" with scenarios {
  set_time_limit(120s)
  play(() => {
    message = refusal("Olivia 2019-03-14 --grid 10x10", 1)
    option = message.strip_prefix("No layout was found for a grid of 10x10. Try a larger one: ")
    quit(start("Olivia 2019-03-14 {option else panic("{message}")}"))
  })
}

test "a mistake is explained before the screen opens" with scenarios {
  play(() => {
    expect refusal("' ' 2019-03-14", 2) == "can't use that name: it has no letters"
    expect refusal("Ann 2019-02-30", 2).starts_with("DATE must be a date")
    expect refusal("Ann 2019-03-14 soon", 2).starts_with(`can't use the phrase "soon": it needs`)
    expect refusal("Ann 2019-03-14 --phrases no.txt", 2).starts_with(`can't read "no.txt"`)
    for size in ["0x5", "5x101", "12", "axb"] {
      expect refusal("Ann 2019-03-14 --grid {size}", 2).starts_with("--grid must be columns")
    }
  })
}

test "a name runs downward in any script that can fill the cells" with scenarios {
  set_time_limit(120s)
  play(() => {
    (arguments, name, greeting) = each(
      ("נועה 2019-06-20", "נועה", "HAPPY BIRTHDAY"),
      (`Мария 2019-06-20 "today: с днём рождения"`, "МАРИЯ", "С ДНЁМ РОЖДЕНИЯ"),
    )

    clock = start(arguments)
    clock.type_text("b")
    wait_for(clock, "PREVIEW")
    expect_greeting(clock, greeting, name)
    quit(clock)
  })
}

test "it says so if there's no terminal" with scenarios {
  play(() => {
    expect refusal("Ann 2019-03-14", 1).starts_with("can't use the terminal")
  })
}

test "the terminal is put back after Ctrl-C or a signal" with scenarios {
  play(() => {
    clock = start("Ann 2019-03-14")
    by_signal = each(false, true)
    if by_signal { clock.signal(:term) } else { clock.type_text("\x03") }
    expect clock.wait_for_exit(10s) == if by_signal { 143 } else { 130 }
    expect clock.terminal_output().contains("\x1b[?1049l")
  })
}

test "anything extra with --list is a mistake, and so is a name with no date" with scenarios {
  play(() => {
    for extra in ["Ann", "Ann 2019-03-14", "--forget", "--grid 21x16", "--phrases own.txt"] {
      expect refusal("HOME=/home --list {extra}", 2) == "--list takes nothing else"
    }

    expect refusal("HOME=/home Ann", 2).starts_with("give a child's name and date")
  })
}

test "a file that's cut off stops each of the family's commands, and is left alone" with scenarios {
  set_time_limit(120s)
  play(() => {
    _ = make_family()
    whole = read_file(favorites_file) else panic("nothing was saved")
    half = whole[..whole.size / 2]
    write_file(favorites_file, half)
    for arguments in ["", "--list", "--forget Mia 2021-06-20"] {
      expect refusal("HOME=/home {arguments}", 1).contains("favorites.json is damaged: ")
      expect read_file(favorites_file) == half
    }
  })
}

test "the caption says if the year or the phrases aren't saved, and has no star" with scenarios {
  set_time_limit(120s)
  play(() => {
    set_time("2027-01-07T12:00:00")
    saved = remember(olivia_in_2018)
    for (arguments, said, end) in [
      ("Olivia 2019-03-14", "NEARLY EIGHT", "Layout 1 · not saved"),
      (`Olivia 2018-03-14 "1-365 days: {age}"`, "NINE", "Layout 1 · not saved"),
      ("OLIVIA 2018-03-14", "NEARLY NINE", "Layout 1 ★"),
    ] {
      clock = start(arguments)
      expect letters_on(clock) == saved and lit_words(screen(clock)) == said
      expect caption_end(clock) == end
      quit(clock)
    }

    corrected = start("Olivia 2019-03-14")
    save(corrected)
    expect caption_end(corrected) == "Layout 1 ★"
    quit(corrected)
    expect_on_7_january("", "NEARLY EIGHT")
  })
}

test "the caption goes by what this clock read, and a new child's has no mark" with scenarios {
  set_time_limit(120s)
  play(() => {
    new_child = start_olivia(2017)
    save_olivia(2018)
    (same, other) = (start_olivia(2018), start_olivia(2019))
    save_olivia(2019)
    for (clock, end) in [(new_child, "Layout 1"), (same, "Layout 1 ★")] {
      expect_warning_from_s(clock)
      expect caption_end(clock) == end
    }

    expect caption_end(other) == "Layout 1 · not saved"
  })
}

// The grid for the first of these can say the next three too.
const als_phrases = [
  "'1-365 days: go on' 'today: hi'",
  "'today: hi' '1-365 days: go on'",
  "'1-365 days: Go on!' 'today: hi'",
  "'1-365 days: go on' 'today: hi' 'today: hi'",
  "'1-365 days: up' 'today: hi'",
  "",
]

test "the caption tells what s would change, whatever the clock is started with" with scenarios {
  set_time_limit(120s)
  play(() => {
    _ = remember("Al 2019-03-14 {als_phrases[0]} --grid 6x3")
    before = read_file(favorites_file) else panic("nothing was saved")
    was = stored_child("AL 03-14")
    phrases = als_phrases[each(0..als_phrases.size)]
    clock = start("{each("Al 2019", "AL 2019", "Al 2018")}-03-14 {phrases} --grid 6x3")
    clock.type_text(each("", right, "{right}f"))
    _ = tasks.sleep(1s)
    end = caption_end(clock)

    save(clock)
    after = (read_file(favorites_file) else panic("it's gone")).replace(`: "AL"`, `: "Al"`)
    expect end.contains("★") == (after == before)

    now = stored_child("AL 03-14")
    expect end.ends_with(" · not saved") == (now.born != was.born or now.phrases != was.phrases)
    clock.type_text("f")
    wait_for(clock, "★")
    quit(clock)
  })
}
