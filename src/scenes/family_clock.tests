// The clock that's started with no arguments, and shows each saved child.
import tasks
import server/scenarios { read_file, run_command }
import ../helpers { down, lit_name, lit_words, right, up }
import ../main { play }
import ./driver {
  expect_child, expect_greeting, letters_on, listed, quit, refusal, remember, save, screen,
  set_time, shows, sleep_until, start, wait_for,
}
import ./samples { make_family }
import ./saved_file { edit_favorites, favorites_file }

test "the family clock needs a family, and takes no options" with scenarios {
  play(() => {
    expect refusal("HOME=/home", 2).starts_with("there's no family yet. To add a child")
    expect refusal("HOME=/home {each("--grid 21x16", "--phrases own.txt")}", 2)
      == "--grid and --phrases need a child's name and date"
  })
}

test "the family clock moves on at the midnight that ends a birthday" with scenarios {
  set_time_limit(120s)
  play(() => {
    grids = make_family()
    set_time("2027-03-14T23:59:00")
    clock = start("")
    sleep_until("2027-03-14T23:59:59")
    expect_child(clock, "Olivia", grids.olivia.map(row => row.replace("·", "✦")))
    expect_greeting(clock, "HIP HIP HOORAY", "OLIVIA")

    for (time, name) in [
      ("00:01", "Mia"),
      ("00:29", "Mia"),
      ("00:31", "Noah"),
      ("00:59", "Noah"),
      ("01:01", "Mia"),
    ] {
      sleep_until("2027-03-15T00:{time}")
      expect shows(clock, "{name}'s big day is Sunday 20 June · Layout 1 ★")
      expect_child(clock, name, if name == "Mia" { grids.mia } else { grids.noah })
      if name == "Noah" {
        expect lit_words(screen(clock)) == "NINETY SEVEN DAYS FOR NOAH"
      }
    }

    set_time("2027-06-20T23:59:00")
    sleep_until("2027-06-20T23:59:15")
    expect lit_name(screen(clock)) == "MIA"
    sleep_until("2027-06-20T23:59:45")
    expect_greeting(clock, "WELL DONE", "NOAH")
    sleep_until("2027-06-21T00:00:01")
    expect lit_words(screen(clock)) == "ONLY TWO HUNDRED SIXTY SEVEN SLEEPS UNTIL CAKE"
    wait_for(clock, "Olivia's big day is Tuesday 14 March")
    quit(clock)
  })
}

test "children of 28 and 29 February share the day, except in a leap year" with scenarios {
  set_time_limit(120s)
  play(() => {
    for child in ["Leo 2020-02-29", "Ada 2022-02-28"] { _ = remember(child) }
    set_time("2027-01-07T09:00:00")
    expect listed() == ["Ada 2022-02-28: in 52 days", "Leo 2020-02-29: in 52 days"]

    clock = start("")
    for (date, names) in [
      ("2027-02-28", "ADA LEO"),
      ("2028-02-28", "ADA ADA"),
      ("2028-02-29", "LEO LEO"),
    ] {
      set_time("{date}T09:00:00")
      lit = ["15", "45"].map(second => {
        sleep_until("{date}T09:00:{second}")
        lit_name(screen(clock))
      })

      expect lit.join(" ") == names
    }

    quit(clock)
  })
}

test "the arrows show each child's own grid and phrases, for a minute" with scenarios {
  set_time_limit(120s)
  play(() => {
    grids = make_family()
    clock = start("")
    expect_child(clock, "Olivia", grids.olivia)
    expect lit_words(screen(clock)) == "ONLY SIXTY SIX SLEEPS UNTIL CAKE"
    wait_for(clock, "Olivia's big day is Sunday 14 March · Layout 1 ★")

    clock.type_text(down)
    expect_child(clock, "Mia", grids.mia)
    clock.type_text(down)
    expect_child(clock, "Noah", grids.noah)
    expect lit_words(screen(clock)) == "ONE HUNDRED SIXTY FOUR DAYS FOR NOAH"
    clock.type_text(down)
    expect_child(clock, "Olivia", grids.olivia)

    clock.type_text(up)
    _ = tasks.sleep(55s)
    expect letters_on(clock) == grids.noah
    _ = tasks.sleep(10s)
    expect letters_on(clock) == grids.olivia
    quit(clock)

    own = start("olivia 2019-03-14")
    own.type_text(down)
    _ = tasks.sleep(1s)
    expect_child(own, "olivia", grids.olivia)
    expect lit_words(screen(own)) == "ONLY SIXTY SIX SLEEPS UNTIL CAKE"
    wait_for(own, "★")
    quit(own)
  })
}

test "other phrases reach the family clock only if they're saved" with scenarios {
  set_time_limit(120s)
  play(() => {
    grids = make_family()
    own = start(`Olivia 2019-03-14 "{days} to wait"`)
    wait_for(own, "Your favorite can't say these phrases")
    expect lit_words(screen(own)) == "SIXTY SIX TO WAIT"
    (key, grid, said) = each(
      ("", grids.olivia, "ONLY SIXTY SIX SLEEPS UNTIL CAKE"),
      ("s", letters_on(own), "SIXTY SIX TO WAIT"),
    )

    own.type_text(key)
    quit(own)

    clock = start("")
    expect_child(clock, "Olivia", grid)
    expect lit_words(screen(clock)) == said and shows(clock, "★")
    quit(clock)
  })
}

test "s in the family clock saves the child on the screen, and no other" with scenarios {
  set_time_limit(120s)
  play(() => {
    grids = make_family()
    first = start("")
    first.type_text("{down}{right}s")
    wait_for(first, "Saved")
    mias_second = letters_on(first)
    expect mias_second != grids.mia
    quit(first)

    second = start("")
    expect_child(second, "Olivia", grids.olivia)
    expect lit_words(screen(second)) == "ONLY SIXTY SIX SLEEPS UNTIL CAKE"
    second.type_text(down)
    expect_child(second, "Mia", mias_second)
    second.type_text(down)
    expect_child(second, "Noah", grids.noah)
    expect lit_words(screen(second)) == "ONE HUNDRED SIXTY FOUR DAYS FOR NOAH"
    quit(second)
  })
}

test "a family clock's save keeps what others have saved and forgotten since it started"
    with scenarios {
  set_time_limit(120s)
  play(() => {
    _ = make_family()
    (clock, own) = (start(""), start("Al 2020-01-08 '1-365 days: soon'"))
    expect run_command("HOME=/home --forget Mia 2021-06-20").exit_code == 0
    for saver in [clock, own] { saver.type_text("s") }
    for saver in [clock, own] { wait_for(saver, "Saved") }
    expect listed() == [
      "Al 2020-01-08: tomorrow",
      "Olivia 2019-03-14: in 66 days",
      "Noah 2021-06-20: in 164 days",
    ]

    // The family is read once, at the start.
    clock.type_text(down)
    wait_for(clock, "Mia's big day")
    for saver in [clock, own] { quit(saver) }
  })
}

test "a child whose date or phrases can't be used is named, left out and kept" with scenarios {
  set_time_limit(120s)
  play(() => {
    grids = make_family()
    (good, bad) = each((`only {days} sleep(s) until cake`, `{years} to go`), ("2019-03-14", "soon"))
    edit_favorites(good, bad)
    damaged = read_file(favorites_file)

    clock = start("")
    wait_for(clock, "Olivia is left out, but stays saved: can't use the ")
    expect letters_on(clock) == grids.mia
    clock.type_text(down)
    expect_child(clock, "Noah", grids.noah)
    clock.type_text(down)
    expect_child(clock, "Mia", grids.mia)
    save(clock)
    quit(clock)
    expect read_file(favorites_file) == damaged

    for name in ["Mia", "Noah"] { _ = run_command("HOME=/home --forget {name} 2021-06-20") }
    expect refusal("HOME=/home", 1).starts_with("Olivia is left out")
    expect run_command("HOME=/home --forget Olivia 2019-03-14").stdout == "Forgot Olivia.\n"
    expect refusal("HOME=/home", 2).starts_with("there's no family yet")
  })
}

test "a damaged grid gets a new layout, and a child who then has none is left out" with scenarios {
  set_time_limit(120s)
  play(() => {
    long = "Maximiliana-Josephine 2019-03-02"
    _ = remember("{long} '1-365 days: soon' --grid 9x21")
    _ = remember("Al 2019-03-14 '1-365 days: wait' --grid 9x4")
    edit_favorites(`"name_row": `, `"name_row": 9`)

    clock = start("")
    wait_for(clock, "Maximiliana-Josephine is left out, but stays saved: No layout was found")
    expect lit_words(screen(clock)) == "WAIT" and letters_on(clock).size == 15
    expect shows(clock, "--grid 19x21, after this child's name and date.")
    _ = tasks.sleep(15s)
    wait_for(clock, "Can't read your favorite: the saved grid is damaged")
    quit(clock)
    quit(start("{long} --grid 19x21"))
  })
}
