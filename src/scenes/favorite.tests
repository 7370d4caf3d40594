// Saving one child's favorite, and starting on it again or setting it aside.
import tasks
import server/scenarios { HostProcess, becomes_true, read_file, write_file }
import ../helpers { down, left, lit_name, lit_words, lit_words_apart_from_name }
import ../main { play }
import ./driver {
  caption, caption_end, expect_child, letters_on, quit, remember, save, screen, set_time, shows,
  start, wait_for,
}
import ./samples { olivias_favorite, sophias_favorite }
import ./saved_file { Stored, StoredChild, favorites_file, read_favorites, write_favorites }

test "a saved favorite is there after a restart" with scenarios {
  set_time_limit(120s)
  play(() => {
    first = start("Ann 2019-03-14 --grid 20x16")
    first.type_text(" s")
    wait_for(first, "Saved")
    saved = letters_on(first)
    first.signal(:kill)

    second = start("ann 2019-03-14")
    expect letters_on(second) == saved and saved.size == 16
    wait_for(second, "★")
    quit(second)
  })
}

// The version before `{age}` made this, as Noah's second layout.
const noahs_favorite = Stored {
  rows: [
    "THREEWELLN·TWONEJLZ",
    "HUNDREDAYM·SIXTEENL",
    "SEVENTYTEN·THIRTYLP",
    "EIGHTYNLZM·SIXTYLZN",
    "NINETYNLLR·FORTYMRB",
    "FIFTEENRMZ·FIFTYWVP",
    "THIRTEENND·TWENTYPB",
    "FOURTEENDONEIGHTEEN",
    "NINETEENTWOELEVENNM",
    "SEVENTEENHAFIVELVWW",
    "TWELVELBDTHREEDDAYS",
    "UNTILRYOUH·AREDSIXZ",
    "DAYSWUNTIL·YOUBAREV",
    "SIXDVJWPVD·NLBJWZNV",
    "WDWJWMJJDP·VMBNMMMD",
  ],
  name_column: 10,
  name_row: 7,
  child: StoredChild {
    name: "Noah",
    born: "2021-06-20",
    phrases: [`{days} day(s) until you are six`, "today: well done"],
  },
}

test "a family that was saved before ages has the same grids, with their stars" with scenarios {
  play(() => {
    set_time("2027-01-07T12:00:00")
    write_favorites([("OLIVIA 03-14", olivias_favorite), ("NOAH 06-20", noahs_favorite)])
    clock = start("")
    wait_for(clock, "Olivia's big day is Sunday 14 March · Layout 1 ★")
    expect letters_on(clock) == olivias_favorite.rows
    clock.type_text(down)
    expect_child(clock, "Noah", noahs_favorite.rows)
    expect caption(clock) == "Noah's big day is Sunday 20 June · Layout 1 ★"
    quit(clock)
  })
}

test "a save writes the file in the format that it has always had" with scenarios {
  play(() => {
    _ = remember("al 2019-03-14 '1-365 days: go' 'today: go' --grid 4x3")
    expect read_file(favorites_file) == """
      \{
        "by_child": \{
          "AL 03-14": \{
            "rows": [
              "GOHA",
              "BDZL",
              "RPN "
            ],
            "name_column": 3,
            "name_row": 0,
            "child": \{
              "name": "al",
              "born": "2019-03-14",
              "phrases": [
                "1-365 days: go",
                "today: go"
              ]
            }
          }
        }
      }
      """
  })
}

test "a favorite comes back as it was, even if the name hides a greeting's word" with scenarios {
  play(() => {
    write_favorites([("SOPHIA 06-20", sophias_favorite)])
    clock = start("Sophia 2019-06-20")
    expect caption(clock) == "Sophia's big day is Sunday 20 June · Layout 1 ★"
    expect_child(clock, "Sophia", sophias_favorite.rows)
    clock.type_text("b")
    expect becomes_true(5s, () => lit_words_apart_from_name(screen(clock)) == "MAKE WISH")
    expect lit_name(screen(clock)) == "SOPHIA"
    quit(clock)
  })
}

test "the clock runs even if the favorites can't be read" with scenarios {
  play(() => {
    write_file("/data/birthday-clock/favorites.json", "oops")
    clock = start("XDG_DATA_HOME=/data Ann 2019-03-14")
    wait_for(clock, "Can't read your favorite")
    clock.type_text("s")
    wait_for(clock, "Not saved")
    quit(clock)
  })
}

test "a damaged grid costs a child only their layout, and s replaces it" with scenarios {
  set_time_limit(120s)
  play(() => {
    set_time("2027-01-07T12:00:00")
    _ = remember(`Olivia 2019-03-14 "{days} to go"`)
    saved = read_favorites().get("OLIVIA 03-14") else panic("nothing was saved")
    write_favorites([("OLIVIA 03-14", Stored { ..saved, rows: [] })])

    clock = start("Olivia 2019-03-14")
    expect shows(clock, "Can't read your favorite: the saved grid is damaged")
    expect lit_words(screen(clock)) == "SIXTY SIX TO GO"
    clock.type_text(left)
    wait_for(clock, "Layout 1")
    expect caption_end(clock) == "Layout 1"
    save(clock)
    quit(clock)
  })
}

test "f doesn't deny a favorite that can't be read" with scenarios {
  play(() => {
    write_file("/data/birthday-clock/favorites.json", "oops")
    clock = start("XDG_DATA_HOME=/data Ann 2019-03-14")
    _ = tasks.sleep(20s)
    wait_for(clock, "Ann's big day")
    clock.type_text("f")
    wait_for(clock, "Can't read your favorite")
    quit(clock)
  })
}

test "f doesn't deny a favorite that was saved with other phrases" with scenarios {
  set_time_limit(120s)
  play(() => {
    first = start(`Ann 2019-03-14 "1-365 days: soon"`)
    save(first)
    quit(first)

    second = start(`Ann 2019-03-14 "1-365 days: wait"`)
    second.type_text("f")
    wait_for(second, "Your favorite can't say these phrases. Saving would replace it.")
    quit(second)
  })
}

// CAKE crosses the E of this name, and the DAY of BIRTHDAY crosses its D.
const eds_favorite = Stored {
  rows: [
    "NRVDHWVR·HMH",
    "RJPMVHPW·HML",
    "PDPLHZZN·VMH",
    "HAPPYCAKEDAY",
    "PZHBIRTHDAYD",
    "LWNRDZZJ·BBL",
  ],
  name_column: 8,
  name_row: 3,
}

fn expect_set_aside(clock: HostProcess) {
  reason = "Your favorite would light the name before the birthday"
  wait_for(clock, "{reason}, so here's a new layout.")
  layout = letters_on(clock)
  expect layout.map(row => row.char_count()) == List.filled(15, 19)

  _ = tasks.sleep(16s)
  wait_for(clock, "Layout 1")
  expect not shows(clock, "★")

  clock.type_text("f")
  wait_for(clock, "{reason}. Saving would replace it.")
  expect letters_on(clock) == layout
}

test "a favorite that would light the name early is set aside, and kept" with scenarios {
  set_time_limit(120s)
  play(() => {
    set_time("2027-01-07T09:00:00")
    write_favorites([("ED 06-20", eds_favorite)])
    saved = read_file(favorites_file)

    first = start(`Ed 2019-06-20 "1-365 days: cake day"`)
    expect lit_words(screen(first)) == "CAKE DAY" and lit_name(screen(first)) != "ED"
    expect_set_aside(first)
    quit(first)
    expect read_file(favorites_file) == saved

    second = start(`Ed 2019-06-20 "1-365 days: cake" "1-365 days: day"`)
    expect caption(second) == "Ed's big day is Sunday 20 June · Layout 1 ★"
    expect_child(second, "Ed", eds_favorite.rows)
    quit(second)
  })
}

test "a favorite that would light the name on the eve is set aside all year" with scenarios {
  set_time_limit(120s)
  play(() => {
    (date, said) = each(("2027-01-07", "CAKE"), ("2027-06-20", "HAPPY BIRTHDAY"))
    set_time("{date}T09:00:00")
    write_favorites([("ED 06-20", eds_favorite)])
    clock = start(`Ed 2019-06-20 "tomorrow: cake day" "2-365 days: cake"`)
    expect lit_words_apart_from_name(screen(clock)) == said
    expect_set_aside(clock)
    quit(clock)
  })
}

test "a favorite is shown if only a greeting crosses the whole name" with scenarios {
  play(() => {
    write_favorites([("ED 06-20", eds_favorite)])
    clock = start(`Ed 2019-06-20 "1-365 days: cake" "today: cake day"`)
    expect caption(clock) == "Ed's big day is Sunday 20 June · Layout 1 ★"
    expect_child(clock, "Ed", eds_favorite.rows)
    quit(clock)
  })
}

test "s replaces a favorite that was set aside" with scenarios {
  set_time_limit(120s)
  play(() => {
    write_favorites([("ED 06-20", eds_favorite)])
    first = start(`Ed 2019-06-20 "1-365 days: cake day"`)
    save(first)
    saved = letters_on(first)
    quit(first)

    second = start(`Ed 2019-06-20 "1-365 days: cake day"`)
    expect caption(second) == "Ed's big day is Sunday 20 June · Layout 1 ★"
    expect_child(second, "Ed", saved)
    quit(second)
  })
}
