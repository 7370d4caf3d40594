// Starting and stopping the program, and what it refuses. The other scenes are in scenes/.
import tasks
import server/scenarios { CommandResult, read_file, run_command, write_file }
import ./helpers { lit_words }
import ./scenes/driver { expect_greeting, quit, refusal, remember, screen, start, wait_for }
import ./scenes/samples { make_family }
import ./scenes/saved_file { favorites_file }

// Runs a scene, in which the real main can be started on a simulated machine. Waiting takes no
// time there, and the clock starts at 09:00 on 1 March 2027.
pub fn play(scene: fn()) { scenarios.run(main, autostart: false, scene) }

test "the birthday begins at local midnight, while the clock runs" with scenarios {
  play(() => {
    clock = start(`TZ=XXX-14:59 Ann 2019-03-02 "{minutes} minute(s)"`)
    expect lit_words(screen(clock)) == "ONE MINUTE"
    _ = tasks.sleep(61s)
    expect lit_words(screen(clock)).contains("BIRTHDAY")
    quit(clock)
  })
}

test "a name runs downward in any script that can fill the cells" with scenarios {
  set_time_limit(120s)
  play(() => {
    (arguments, name, greeting) = each(
      ("נועה 2019-06-20", "נועה", "HAPPY BIRTHDAY"),
      (`Мария 2019-06-20 "today: с днём рождения"`, "МАРИЯ", "С ДНЁМ РОЖДЕНИЯ"),
    )

    clock = start(arguments)
    clock.type_text("b")
    wait_for(clock, "PREVIEW")
    expect_greeting(clock, greeting, name)
    quit(clock)
  })
}

test "the terminal is put back after Ctrl-C or a signal" with scenarios {
  play(() => {
    clock = start("Ann 2019-03-14")
    by_signal = each(false, true)
    if by_signal { clock.signal(:term) } else { clock.type_text("\x03") }
    expect clock.wait_for_exit(10s) == if by_signal { 143 } else { 130 }
    expect clock.terminal_output().contains("\x1b[?1049l")
  })
}

test "a mistake is explained before the screen opens" with scenarios {
  play(() => {
    expect refusal("' ' 2019-03-14", 2) == "can't use that name: it has no letters"
    expect refusal("Ann 2019-02-30", 2).starts_with("DATE must be a date")
    expect refusal("Ann 2019-03-14 soon", 2).starts_with(`can't use the phrase "soon": it needs`)
    expect refusal("Ann 2019-03-14 --phrases no.txt", 2).starts_with(`can't read "no.txt"`)
    for size in ["0x5", "5x101", "12", "axb"] {
      expect refusal("Ann 2019-03-14 --grid {size}", 2).starts_with("--grid must be columns")
    }
  })
}

test "anything extra with --list is a mistake, and so is a name with no date" with scenarios {
  play(() => {
    for extra in ["Ann", "Ann 2019-03-14", "--forget", "--grid 21x16", "--phrases own.txt"] {
      expect refusal("HOME=/home --list {extra}", 2) == "--list takes nothing else"
    }

    expect refusal("HOME=/home Ann", 2).starts_with("give a child's name and date")
  })
}

test "it says so if there's no terminal" with scenarios {
  play(() => {
    expect refusal("Ann 2019-03-14", 1).starts_with("can't use the terminal")
  })
}

test "an unknown time zone stops every command but --forget" with scenarios {
  play(() => {
    _ = remember("Olivia 2019-03-14")
    for arguments in ["", "--list", "Olivia 2019-03-14"] {
      expect refusal("HOME=/home TZ=Nowhere/Land {arguments}", 2).contains("Nowhere/Land")
    }

    expect run_command("HOME=/home TZ=Nowhere/Land --forget Olivia 2019-03-14")
      == CommandResult { exit_code: 0, stdout: "Forgot Olivia.\n" }
  })
}

test "with no home, each of the family's commands says so" with scenarios {
  play(() => {
    for arguments in ["", "--list", "--forget Olivia 2019-03-14"] {
      expect refusal(arguments, 1) == "HOME: it isn't set"
    }
  })
}

test "a file that's cut off stops each of the family's commands, and is left alone" with scenarios {
  set_time_limit(120s)
  play(() => {
    _ = make_family()
    whole = read_file(favorites_file) else panic("nothing was saved")
    half = whole[..whole.size / 2]
    write_file(favorites_file, half)
    for arguments in ["", "--list", "--forget Mia 2021-06-20"] {
      expect refusal("HOME=/home {arguments}", 1).contains("favorites.json is damaged: ")
      expect read_file(favorites_file) == half
    }
  })
}
