// The commands that print the family and remove a child from it.
import server/scenarios {
  CommandResult, check_all_or_nothing, check_concurrent, read_file, run_command,
}
import ../main { play }
import ./driver { caption, expect_child, listed, quit, refusal, remember, save, set_time, start }
import ./samples { make_family, sophias_favorite }
import ./saved_file { Stored, StoredChild, edit_favorites, favorites_file, write_favorites }

test "--list prints the family in order" with scenarios {
  set_time_limit(120s)
  play(() => {
    expect listed() == []
    _ = make_family()
    expect listed() == [
      "Olivia 2019-03-14: in 66 days",
      "Mia 2021-06-20: in 164 days",
      "Noah 2021-06-20: in 164 days",
    ]

    set_time("2027-06-19T09:00:00")
    expect listed()
      == ["Mia 2021-06-20: tomorrow", "Noah 2021-06-20: tomorrow", "Olivia 2019-03-14: in 269 days"]
    expect listed("TZ=XXX-15")[0] == "Mia 2021-06-20: today"
  })
}

test "names are listed as typed, and ordered in capitals" with scenarios {
  set_time_limit(120s)
  play(() => {
    for name in ["Bo", "al"] { _ = remember("{name} 2019-03-14 '1-365 days: soon'") }
    expect listed() == ["al 2019-03-14: in 13 days", "Bo 2019-03-14: in 13 days"]
  })
}

test "an older favorite's child joins the family at the next s" with scenarios {
  play(() => {
    set_time("2027-01-07T09:00:00")
    write_favorites([("SOPHIA 06-20", sophias_favorite)])
    expect listed() == []
    expect refusal("HOME=/home", 2).contains("To add a child, start with their name and date")

    clock = start("Sophia 2019-06-20")
    expect caption(clock) == "Sophia's big day is Sunday 20 June · Layout 1 ★"
    expect_child(clock, "Sophia", sophias_favorite.rows)
    save(clock)
    quit(clock)
    expect listed() == ["Sophia 2019-06-20: in 164 days"]
  })
}

test "--list names a child whose name or date can't be used, and prints the rest" with scenarios {
  set_time_limit(120s)
  play(() => {
    for child in ["Al 2019-03-14", "Bo 2020-03-02"] { _ = remember("{child} '1-365 days: soon'") }
    (from, to, name, reason) = each(
      ("2019-03-14", "2019-02-30", "Al", `can't use the date "2019-02-30"`),
      ("2019-03-14", "2019-03-15", "Al", "the name and date don't match the favorite's, AL 03-14"),
      (`"Al"`, `""`, "AL 03-14", "can't use that name: it has no letters"),
    )

    edit_favorites(from, to)
    expect run_command("HOME=/home --list") == CommandResult {
      exit_code: 0,
      stdout: "Bo 2020-03-02: tomorrow\n",
      stderr: "birthday-clock: {name} is left out, but stays saved: {reason}.\n",
    }
  })
}

test "--forget removes one child, and changes nothing if there's no such child" with scenarios {
  set_time_limit(120s)
  play(() => {
    expect refusal("HOME=/home --forget Mia 2021-06-20", 2).starts_with("nothing is saved for Mia")
    expect read_file(favorites_file) is none

    _ = make_family()
    expect run_command("HOME=/home --forget mia 2000-06-20")
      == CommandResult { exit_code: 0, stdout: "Forgot mia.\n" }
    expect listed() == ["Olivia 2019-03-14: in 66 days", "Noah 2021-06-20: in 164 days"]

    saved = read_file(favorites_file)
    for mistake in [
      "--forget mia 2000-06-20",
      "--forget Noah 2021-06-21",
      "--forget",
      "--forget Noah",
      "--forget Noah 2021-06-20 'today: yay'",
      "--forget Noah 2021-06-20 --phrases noah.txt",
      "--forget Noah 2021-06-20 --grid 21x16",
      "--forget Noah 2021-06-20 --list",
      "--grid 21x16",
    ] {
      _ = refusal("HOME=/home {mistake}", 2)
      expect read_file(favorites_file) == saved
    }
  })
}

test "--forget removes an older or a damaged favorite too" with scenarios {
  play(() => {
    write_favorites([("SOPHIA 06-20", Stored { ..sophias_favorite, name_column: each(13, 99) })])
    expect run_command("HOME=/home --forget Sophia 2019-06-20").stdout == "Forgot Sophia.\n"
    expect read_file(favorites_file)?.contains("SOPHIA") == false
  })
}

test "--forget takes turns with another, and does all or nothing" with scenarios {
  set_time_limit(120s)
  play(() => {
    // Their grids are damaged, which makes no difference to --list and --forget.
    write_favorites(["AL 03-14", "BO 03-14", "CY 03-14"].map(key => {
      child = StoredChild { name: key[..2], born: "2019-03-14", phrases: [] }
      (key, Stored { rows: [], name_column: 0, name_row: 0, child })
    }))

    forget_al = "HOME=/home --forget Al 2019-03-14"
    reads: List<Text> = ["HOME=/home --list"]
    if each(true, false) {
      check_concurrent(
        forget_al,
        "HOME=/home --forget {each("Al", "Bo")} 2019-03-14",
        reads,
        busy: ["busy"],
      )
    } else {
      check_all_or_nothing(forget_al, reads: reads)
    }
  })
}
