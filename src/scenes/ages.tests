// Phrases that say the age.
import server/scenarios { becomes_true, read_file }
import ../helpers { down, lit_words }
import ../main { play }
import ./driver {
  caption_end, expect_child, expect_greeting, expect_on_7_january, letters_on, listed, quit,
  refusal, remember, screen, set_time, shows, sleep_until, start, wait_for,
}
import ./samples { room_for_ages, word_between }
import ./saved_file { Stored, StoredChild, favorites_file, write_favorites }

const olivia_with_age =
  `Olivia 2019-03-14 "{days} sleep(s) until you are {age}" "today: you are {age} today"`

test "a count and an age fit the grid that's offered, and a preview has the same age"
    with scenarios {
  set_time_limit(120s)
  play(() => {
    set_time("2027-01-07T12:00:00")
    expect refusal(olivia_with_age, 1).ends_with("Try a larger one: {room_for_ages}")
    clock = start("{olivia_with_age} {room_for_ages}")
    expect lit_words(screen(clock)) == "SIXTY SIX SLEEPS UNTIL YOU ARE EIGHT"
    clock.type_text("b")
    wait_for(clock, "PREVIEW")
    expect_greeting(clock, "YOU ARE EIGHT TODAY", "OLIVIA")
    quit(clock)
  })
}

test "on the birthday, it's the age just reached" with scenarios {
  set_time_limit(120s)
  play(() => {
    (date, arguments, greeting, name) = each(
      ("2027-03-14", "{olivia_with_age} {room_for_ages}", "YOU ARE EIGHT TODAY", "OLIVIA"),
      (
        "2027-02-28",
        Text(`Ada 2020-02-29 "today: candle(s) for {age}"`),
        "CANDLES FOR SEVEN",
        "ADA",
      ),
    )

    set_time("{date}T12:00:00")
    clock = start(arguments)
    expect_greeting(clock, greeting, name)
    expect not shows(clock, "PREVIEW")
    quit(clock)
  })
}

test "once this year's birthday is over, it's next year's age" with scenarios {
  play(() => {
    expect_on_7_january(`Sam 2005-01-06 "1-365 days: nearly {age}!"`, "NEARLY TWENTY THREE")
  })
}

test "the age goes up at the kitchen's own midnight, even on New Year's Eve" with scenarios {
  play(() => {
    set_time("2027-12-31T14:59:50")
    clock = start(`TZ=JST-9 Sam 2020-12-31 "1-365 days: nearly {age}" "today: now {age}"`)
    expect_greeting(clock, "NOW SEVEN", "SAM")
    sleep_until("2027-12-31T15:00:01")
    expect lit_words(screen(clock)) == "NEARLY EIGHT"
    quit(clock)
  })
}

test "an age is only said from 1 to 99" with scenarios {
  set_time_limit(120s)
  play(() => {
    (child, said) = each(
      ("Baby 2027-05-01", "ONE HUNDRED FOURTEEN DAYS TO GO"),
      ("Gran 1927-05-01", "ONE HUNDRED FOURTEEN DAYS TO GO"),
      ("Gran 1928-05-01", "ONE HUNDRED FOURTEEN SLEEPS UNTIL YOU ARE NINETY NINE"),
    )

    expect_on_7_january("{child} {`"{days} sleep(s) until you are {age}"`} {room_for_ages}", said)
  })
}

test "each noun agrees with its own count or age" with scenarios {
  set_time_limit(120s)
  play(() => {
    (born, said) = each(
      ("2026-01-08", "ONE SLEEP UNTIL YOU ARE ONE YEAR OLD"),
      ("2025-01-08", "ONE SLEEP UNTIL YOU ARE TWO YEARS OLD"),
      ("2026-01-09", "TWO SLEEPS UNTIL YOU ARE ONE YEAR OLD"),
    )

    phrase = `"{days} sleep(s) until you are {AGE} year(s) old"`
    expect_on_7_january("Leo {born} {phrase} {room_for_ages}", said)
  })
}

test "the family clock has each child's own age, on the saved grid, year after year"
    with scenarios {
  set_time_limit(120s)
  play(() => {
    olivias = remember("{olivia_with_age} {room_for_ages}")
    noahs = remember(`Noah 2021-06-20 "{age} in {days} day(s)" ` + room_for_ages)
    expect read_file(favorites_file)?.contains(`"{age} in {days} day(s)"`) == true

    set_time("2027-01-07T12:00:00")
    expect listed() == ["Olivia 2019-03-14: in 66 days", "Noah 2021-06-20: in 164 days"]
    clock = start("")
    expect_child(clock, "Olivia", olivias)
    wait_for(clock, "Olivia's big day is Sunday 14 March · Layout 1 ★")
    expect lit_words(screen(clock)) == "SIXTY SIX SLEEPS UNTIL YOU ARE EIGHT"
    clock.type_text(down)
    expect_child(clock, "Noah", noahs)
    expect lit_words(screen(clock)) == "SIX IN ONE HUNDRED SIXTY FOUR DAYS"

    set_time("2027-06-20T23:59:50")
    sleep_until("2027-06-21T00:00:01")
    expect_child(clock, "Olivia", olivias)
    expect lit_words(screen(clock)) == "TWO HUNDRED SIXTY SEVEN SLEEPS UNTIL YOU ARE NINE"
    quit(clock)

    set_time("2040-03-13T12:00:00")
    later = start("")
    expect_child(later, "Olivia", olivias)
    wait_for(later, "★")
    expect lit_words(screen(later)) == "ONE SLEEP UNTIL YOU ARE TWENTY ONE"
    quit(later)
  })
}

test "another year of birth is the same child, and reaches the family only if it's saved"
    with scenarios {
  set_time_limit(120s)
  play(() => {
    saved = remember(`Sam 2005-03-14 "1-365 days: nearly {age}"`)
    own = start("Sam 2015-03-14")
    wait_for(own, "Layout 1 · not saved")
    expect letters_on(own) == saved and lit_words(screen(own)) == "NEARLY TWELVE"
    (key, said) = each(("", "NEARLY TWENTY TWO"), ("s", "NEARLY TWELVE"))
    own.type_text(key)
    quit(own)

    clock = start("")
    expect letters_on(clock) == saved and lit_words(screen(clock)) == said
    quit(clock)
  })
}

test "a mistake with an age is refused with its reason" with scenarios {
  play(() => {
    for (line, reason) in [
      (
        `you are {age}`,
        `it needs a count such as {days}, or a start such as "today:" or "2-6 days:"`,
      ),
      (`today: {age} yes {age}`, `it can have {age} only once`),
      (`today: happy {age}th`, `{age} has to be a word by itself`),
      (`{weeks} weeks or {days} days until {age}`, "it can have only one count"),
      (`{years} to go`, `{years} isn't {months}, {weeks}, {days}, {hours}, {minutes} or {age}`),
    ] {
      expect refusal("Olivia 2019-03-14 '{line}'", 2) == "can't use the phrase \"{line}\": {reason}"
    }
  })
}

test "a phrase is refused if no word would be lit between its count and its age" with scenarios {
  play(() => {
    for line in [
      `{days}, {age} soon`,
      `you'll be {age}! {days} sleep(s) to go`,
      `{weeks} - {age} soon`,
    ] {
      expect refusal("Olivia 2019-03-08 \"{line}\" {room_for_ages}", 2)
        == "can't use the phrase \"{line}\": {word_between}"
    }
  })
}

test "a word or an ampersand keeps a count and an age apart" with scenarios {
  set_time_limit(120s)
  play(() => {
    (line, said) = each(
      (`{days} day(s) until {age}`, "SIXTY DAYS UNTIL EIGHT"),
      (`{days} & {age}`, "SIXTY & EIGHT"),
    )

    expect_on_7_january("Olivia 2019-03-08 '{line}' {room_for_ages}", said)
  })
}

// An earlier version saved this, with a phrase that's now refused.
const mias_favorite = Stored {
  rows: [
    "THREETWONEHDAY·HUNDRED",
    "TENTWENTYFIFTY·SEVENTY",
    "TWELVEIGHTYPWP·THIRTYP",
    "NINETYSIXTYRZB·FORTYRL",
    "SEVENTEENTWONE·THREEPJ",
    "FOURTEENFIVEHJ·FIFTEEN",
    "SIXTEENINETEEN·ELEVENM",
    "EIGHTEENHAPPYL·MRZHRNL",
    "THIRTEENVFORTY·NINETYV",
    "THIRTYSEVENTYB·FIFTYWM",
    "EIGHTYTWENTYHN·SIXTYPP",
    "THIRTEENFIVEPNMSIXTEEN",
    "BIRTHDAYELEVENINETEENP",
    "EIGHTEENTENDNDAYSNTONE",
    "FOURTEENTWELVE·TWOGOBW",
    "SEVENTEENTHREE·FIFTEEN",
    "SOONNZPHMNMHRR·JBMWVVW",
  ],
  name_column: 14,
  name_row: 11,
  child: StoredChild { name: "Mia", born: "2019-03-08", phrases: [`{days}, {age} soon`] },
}

test "a remembered phrase whose count and age touch can't be used, and is kept" with scenarios {
  set_time_limit(120s)
  play(() => {
    line = `{days}, {age} soon`
    write_favorites([("MIA 03-08", mias_favorite)])
    noahs = remember("Noah 2021-06-20")
    saved = read_file(favorites_file)
    reason = "can't use the phrase \"{line}\": {word_between}"
    set_time("2027-01-07T12:00:00")

    clock = start("")
    wait_for(clock, "Mia is left out, but stays saved: {reason}.")
    expect letters_on(clock) == noahs
    quit(clock)
    expect listed() == ["Mia 2019-03-08: in 60 days", "Noah 2021-06-20: in 164 days"]

    own = start("Mia 2019-03-08")
    wait_for(own, reason)
    expect becomes_true(30s, () => lit_words(screen(own)) == "SIXTY SLEEPS TO GO")
    expect caption_end(own) == "Layout 1 · not saved"
    quit(own)
    expect read_file(favorites_file) == saved
  })
}
