// Phrases from the command line and from files, and those that are remembered.
import random
import tasks
import server/scenarios { becomes_true, read_file, write_file }
import ../helpers { lit_words }
import ../main { play }
import ./driver {
  caption_end, expect_on_7_january, letters_on, quit, refusal, remember, save, screen, set_time,
  shows, start, wait_for,
}
import ./samples { olivia, word_between }
import ./saved_file { edit_favorites, favorites_file, stored_child }

test "the phrases take turns with no key pressed" with scenarios {
  play(() => {
    write_file("phrases.txt", "\u{feff}# For Ann\r\n\r\n  2-20 days: nearly there \r\n")
    clock = start(`Ann 2019-03-14 "only {days} sleep(s)" --phrases phrases.txt`)
    expect lit_words(screen(clock)) == "ONLY THIRTEEN SLEEPS"
    _ = tasks.sleep(9s)
    expect lit_words(screen(clock)) == "NEARLY THERE"
    quit(clock)
  })
}

test "every file of phrases is used, after those on the command line" with scenarios {
  set_time_limit(120s)
  play(() => {
    set_time("2027-01-07T12:00:00")
    write_file("a.txt", `{days} apple(s)`)
    write_file("b.txt", "today: pears")
    clock = start(`Olivia 2019-03-14 "today: plums" --phrases a.txt --phrases b.txt`)
    expect lit_words(screen(clock)) == "SIXTY SIX APPLES"
    save(clock)
    expect stored_child("OLIVIA 03-14").phrases
      == ["today: plums", `{days} apple(s)`, "today: pears"]
    quit(clock)
  })
}

test "any file of phrases that can't be read is a mistake" with scenarios {
  play(() => {
    write_file("b.txt", "today: pears")
    files = each("missing.txt --phrases b.txt", "b.txt --phrases missing.txt")
    expect refusal("Olivia 2019-03-14 --phrases {files}", 2).starts_with(`can't read "missing.txt"`)
  })
}

test "however phrases and files are mixed, s remembers each phrase, in order" (seed: u32)
    with scenarios {
  set_time_limit(120s)
  play(() => {
    files: List<List<Text>> = [[], ["today: a"], ["today: b", "1-365 days: c"], ["today: d"]]
    for at, lines in files { write_file("{at}.txt", "#1 grandson\n\n" + lines.join("\n")) }

    var rng = random.new(seed), arguments = "", typed = List<Text>(), from_files = List<Text>()
    for _ in 0..rng.between(3, 6) {
      if rng.below(3) == 0 {
        line = ["today: e", "1-365 days: f"][rng.below(2)]
        arguments.add(" '{line}'")
        typed.push(line)
      } else {
        at = rng.below(files.size)
        arguments.add(" --phrases{[" ", "="][rng.below(2)]}{at}.txt")
        from_files.extend(files[at])
      }
    }

    _ = remember("Al 2019-03-14{arguments}")
    expect stored_child("AL 03-14").phrases == typed + from_files
  })
}

test "a child's phrases are remembered, unless others are given" with scenarios {
  set_time_limit(120s)
  play(() => {
    set_time("2027-01-07T09:00:00")
    write_file("own.txt", `{days} day(s) for her`)
    saved = remember("Olivia 2019-03-14 --phrases own.txt")
    write_file("own.txt", "# There are none now.")

    again = start("olivia 2000-03-14")
    expect letters_on(again) == saved and lit_words(screen(again)) == "SIXTY SIX DAYS FOR HER"
    wait_for(again, "olivia's big day is Sunday 14 March · Layout 1 · not saved")
    quit(again)

    (given, word) = each((`"{days} to wait"`, "WAIT"), ("--phrases own.txt", "SLEEPS"))
    other = start("Olivia 2019-03-14 {given}")
    wait_for(other, "Your favorite can't say these phrases")
    expect becomes_true(30s, () => lit_words(screen(other)).contains(word))
    quit(other)
  })
}

test "a child's own clock runs even if the remembered phrases can't be used" with scenarios {
  set_time_limit(120s)
  play(() => {
    _ = remember(olivia)
    edit_favorites(`only {days} sleep(s) until cake`, `{years} to go`)
    saved = read_file(favorites_file)

    clock = start("Olivia 2019-03-14")
    wait_for(clock, `Can't read your favorite: can't use the phrase "{years} to go"`)
    expect becomes_true(30s, () => lit_words(screen(clock)) == "THIRTEEN SLEEPS TO GO")
    quit(clock)
    expect read_file(favorites_file) == saved
  })
}

test "s replaces remembered phrases that can't be used, with no warning" with scenarios {
  set_time_limit(120s)
  play(() => {
    set_time("2027-01-07T12:00:00")
    _ = remember(`Olivia 2019-03-14 "{days} to go"`)
    edit_favorites(`{days} to go`, `{years} to go`)
    reason = `Can't read your favorite: can't use the phrase "{years} to go"`

    clock = start("Olivia 2019-03-14")
    expect shows(clock, reason) and caption_end(clock) == "Layout 1 · not saved"
    clock.type_text("f")
    wait_for(clock, reason)

    save(clock)
    expect stored_child("OLIVIA 03-14").phrases.is_empty()
    clock.type_text("f")
    wait_for(clock, "Layout 1 ★")
    quit(clock)
  })
}

test "a phrase with two mistakes gets one reason" with scenarios {
  play(() => {
    for (line, reason) in [
      (`soon: {days} {weeks}`, `before its colon, write "today"`),
      (`{days} {age} {weeks}`, "it can have only one count"),
      (`{days} {days} {years}`, "it can have only one count"),
      (`{years} {days} {days}`, `{years} isn't`),
      (`today: {days} {age}`, word_between),
      ("cake(s)", `it needs a count such as {days}, or a start`),
    ] {
      message = refusal("Olivia 2019-03-14 '{line}'", 2)
      expect message.starts_with("can't use the phrase \"{line}\": {reason}")
    }
  })
}

test "a Hebrew or Arabic phrase is refused, as it would be laid out backward" with scenarios {
  play(() => {
    line = each("1-365 days: מזל טוב", "today: happy عيد")
    write_file("phrases.txt", line)
    message = refusal("Noa 2019-06-20 {each("\"{line}\"", "--phrases phrases.txt")}", 2)
    expect message.starts_with("can't use the phrase \"{line}\": ")
    expect message.contains("the grid reads from left to right")
  })
}

test "a name or a phrase with a mark that can't fill a cell is refused" with scenarios {
  play(() => {
    arguments = each("प्रिया 2019-06-20", `Noa 2019-06-20 "today: प्रिया"`)
    expect refusal(arguments, 2).ends_with("the character U+094D can't fill a cell")
  })
}

test "a red heart from an emoji keyboard is a plain heart, and is saved as typed" with scenarios {
  set_time_limit(120s)
  play(() => {
    plain = start("Olivia 2019-03-14 '1-365 days: i ❤ you'")
    line = "1-365 days: i ❤\u{fe0f} you"
    expect remember("Olivia 2019-03-14 '{line}'") == letters_on(plain)
    expect stored_child("OLIVIA 03-14").phrases == [line]
    quit(plain)
    expect_on_7_january(each("", "Olivia 2019-03-14 '{line}'"), "I ❤ YOU")
  })
}

test "a variation selector is no word, and is refused in a name, as a joiner is anywhere"
    with scenarios {
  play(() => {
    for (arguments, reason) in [
      ("Olivia 2019-03-14 '\{days} \u{fe0f} \{age}'", word_between),
      ("Olivia 2019-03-14 'today: i ❤\u{fe0f}\u{200d}🔥 you'", "U+200D can't fill a cell"),
      ("Al❤\u{fe0f} 2019-03-14", "U+FE0F can't fill a cell"),
      ("Al❤\u{fe0e} 2019-03-14", "U+FE0E can't fill a cell"),
    ] {
      expect refusal(arguments, 2).ends_with(reason)
    }
  })
}

test "a variation selector makes no difference to a file's lines, or to the star" with scenarios {
  set_time_limit(120s)
  play(() => {
    write_file("own.txt", "\u{fe0f}\n\u{fe0e} # For Al\n today: ❤\u{fe0f} \n")
    _ = remember("Al 2019-03-14 --phrases own.txt")
    expect stored_child("AL 03-14").phrases == ["today: ❤\u{fe0f}"]

    clock = start("Al 2019-03-14 'today: ❤{each("", "\u{fe0e}", "\u{fe0f}")}'")
    expect caption_end(clock) == "Layout 1 ★"
    quit(clock)
  })
}
