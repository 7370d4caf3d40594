// The star and the "not saved" at the end of the caption.
import tasks
import server/scenarios { read_file }
import ../helpers { lit_words, right }
import ../main { play }
import ./driver {
  caption_end, expect_on_7_january, letters_on, quit, remember, save, screen, set_time, start,
  wait_for,
}
import ./samples { expect_warning_from_s, olivia_in_2018, save_olivia, start_olivia }
import ./saved_file { favorites_file, stored_child }

test "the caption says if the year or the phrases aren't saved, and has no star" with scenarios {
  set_time_limit(120s)
  play(() => {
    set_time("2027-01-07T12:00:00")
    saved = remember(olivia_in_2018)
    for (arguments, said, end) in [
      ("Olivia 2019-03-14", "NEARLY EIGHT", "Layout 1 · not saved"),
      (`Olivia 2018-03-14 "1-365 days: {age}"`, "NINE", "Layout 1 · not saved"),
      ("OLIVIA 2018-03-14", "NEARLY NINE", "Layout 1 ★"),
    ] {
      clock = start(arguments)
      expect letters_on(clock) == saved and lit_words(screen(clock)) == said
      expect caption_end(clock) == end
      quit(clock)
    }

    corrected = start("Olivia 2019-03-14")
    save(corrected)
    expect caption_end(corrected) == "Layout 1 ★"
    quit(corrected)
    expect_on_7_january("", "NEARLY EIGHT")
  })
}

test "the caption goes by what this clock read, and a new child's has no mark" with scenarios {
  set_time_limit(120s)
  play(() => {
    new_child = start_olivia(2017)
    save_olivia(2018)
    (same, other) = (start_olivia(2018), start_olivia(2019))
    save_olivia(2019)
    for (clock, end) in [(new_child, "Layout 1"), (same, "Layout 1 ★")] {
      expect_warning_from_s(clock)
      expect caption_end(clock) == end
    }

    expect caption_end(other) == "Layout 1 · not saved"
  })
}

// The grid for the first of these can say the next three too.
const als_phrases = [
  "'1-365 days: go on' 'today: hi'",
  "'today: hi' '1-365 days: go on'",
  "'1-365 days: Go on!' 'today: hi'",
  "'1-365 days: go on' 'today: hi' 'today: hi'",
  "'1-365 days: up' 'today: hi'",
  "",
]

test "the caption tells what s would change, whatever the clock is started with" with scenarios {
  set_time_limit(120s)
  play(() => {
    _ = remember("Al 2019-03-14 {als_phrases[0]} --grid 6x3")
    before = read_file(favorites_file) else panic("nothing was saved")
    was = stored_child("AL 03-14")
    phrases = als_phrases[each(0..als_phrases.size)]
    clock = start("{each("Al 2019", "AL 2019", "Al 2018")}-03-14 {phrases} --grid 6x3")
    clock.type_text(each("", right, "{right}f"))
    _ = tasks.sleep(1s)
    end = caption_end(clock)

    save(clock)
    after = (read_file(favorites_file) else panic("it's gone")).replace(`: "AL"`, `: "Al"`)
    expect end.contains("★") == (after == before)

    now = stored_child("AL 03-14")
    expect end.ends_with(" · not saved") == (now.born != was.born or now.phrases != was.phrases)
    clock.type_text("f")
    wait_for(clock, "★")
    quit(clock)
  })
}
