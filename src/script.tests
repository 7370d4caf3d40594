import ./helpers { script_of }

test "the phrases that are true take turns" {
  standard = script_of("Ann")
  expect [0, 1, 2, 3].map(turn => standard.sentence(:days(67), none, turn).text()) == [
    "SIXTY SEVEN SLEEPS TO GO",
    "ABOUT TEN WEEKS UNTIL CAKE",
    "ABOUT TWO MONTHS TO GO",
    "SIXTY SEVEN SLEEPS TO GO",
  ]
}

test "each standard phrase names the unit that it counts" {
  standard = script_of("Ann")
  expect standard.sentence(:eve(600), none, 1).text() == "ABOUT TEN HOURS UNTIL CAKE"
  expect standard.sentence(:eve(45), none, 1).text() == "ONLY FORTY FIVE MINUTES TO GO"
  expect [0, 1].map(turn => standard.sentence(:today, none, turn).text())
    == ["HAPPY BIRTHDAY", "MAKE A WISH"]
}

test "spare phrases fill only the times that were left out" {
  sparse = script_of("Ann", [`{weeks} week(s)`])
  expect sparse.sentence(:days(7), none, each(0, 1)).text() == "ONE WEEK"
  expect sparse.sentence(:days(6), none, 0).text() == "SIX DAYS TO GO"
  expect sparse.sentence(:today, none, 0).text() == "HAPPY BIRTHDAY"
  expect sparse.sentences.size == 52 + 6 + 1
}

test "there's always something to say, and it's one of the listed sentences" {
  lines: List<Str> = each([], ["today: hi"], [`{minutes} left`, "3-9 days: soon"])
  script = script_of("Ann", lines)
  listed = Set.of(script.sentences)
  for left in countdown.every_remaining() {
    for turn in -1..3 {
      sentence = script.sentence(left, none, turn)
      expect listed.has(sentence) and sentence.is_greeting == (left is :today)
    }
  }
}

test "a phrase with an age takes its turn, or leaves it to the others if there's no age" {
  script = script_of("Ann", [`1-9 days: nearly {age}`, `1-5 days: soon`])
  expect [0, 1].map(turn => script.sentence(:days(5), 8, turn).text()) == ["NEARLY EIGHT", "SOON"]
  expect script.sentence(:days(5), none, each(0, 1)).text() == "SOON"
  expect script.sentence(:days(6), 8, each(0, 1)).text() == "NEARLY EIGHT"
  expect script.sentence(:days(6), none, 0).text() == "SIX DAYS TO GO"

  // The spare phrases make one sentence for each of 360 days, and a greeting.
  expect script.sentences.size == 99 + 1 + 360 + 1
}
