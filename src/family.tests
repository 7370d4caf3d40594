import random
import ./app { Setup }
import ./grid { Dimensions }
import ./helpers { date, moment, tiny_setup }
import ./search

const small = Dimensions { columns: 8, rows: 5 }
const least_effort = search.Effort { work_per_attempt: 1_000 }

fn family_of(children: [(Str, Str)], now: Moment) -> Family {
  Family.new(children.map(((name, born)) => App.new(tiny_setup(name, born), small)), now)
}

// Returns who's shown in each of the next four half minutes.
fn Family.turns_from(self, time: Str) -> Text {
  start = moment("{time}Z")
  List
    .filled_by(4, turn => {
      name = @shown(start + 30s * turn).setup.child.name
      expect @shown(start + 30s * turn + 29.999s).setup.child.name == name
      name
    })
    .join(" ")
}

test "the next birthday's children take turns, in the order of their names in capitals" {
  family = family_of(
    [("Zed", "2019-06-20"), ("Oli", "2019-03-14"), ("Bo", "2021-06-20"), ("al", "2030-06-20")],
    moment("2027-01-07T12:00:00Z"),
  )

  expect family.turns_from("2027-01-07T12:00:00") == "Oli Oli Oli Oli"
  expect family.turns_from("2027-03-14T23:59:00") == "Oli Oli al Bo"
  expect family.turns_from("2027-06-19T23:59:00") == "Bo Zed al Bo"
  expect family.turns_from("2027-06-20T23:59:00") == "Bo Zed Oli Oli"
  expect family.turns_from("9998-12-31T23:59:00") == "Oli Oli Oli Oli"
}

test "a 29 February birthday is shared with the 28th, except in a leap year" {
  family = family_of([("Leo", "2020-02-29"), ("Ada", "2022-02-28")], moment("2027-01-07T12:00:00Z"))
  expect family.turns_from("2027-02-28T12:00:00") == "Ada Leo Ada Leo"
  expect family.turns_from("2027-02-28T23:59:00") == "Ada Leo Ada Ada"
  expect family.turns_from("2028-02-28T23:59:00") == "Ada Ada Leo Leo"
  expect family.turns_from("2028-02-29T23:59:00") == "Leo Leo Ada Leo"
}

// Walks through the calendar from `today`, and lists the names as their birthdays come, with a list
// for each day that has any. The children have to be in alphabetical order.
fn birthdays_from(today: time.Date, children: [(Text, time.Date)]) -> List<List<Text>> {
  var seen = Set<Text>(), days = List<List<Text>>()
  for ahead in 0..=366 {
    day = today.plus_days(ahead) else panic("it's in the calendar")
    is_end_of_february = day.month == 2 and day.plus_days(1)?.month == 3
    names: List<Text> = children.filter_map(((name, born)) => {
      is_today =
        born.month == day.month and (born.day == day.day or (born.day == 29 and is_end_of_february))
      if is_today and not seen.has(name) { name } else { none }
    })

    seen.extend(names)
    if not names.is_empty() { days.push(names) }
  }

  days
}

test "the turns and the arrows agree with a walk through the calendar" (seed: u32) {
  set_time_limit(120s)
  var rng = random.new(seed)
  births = ["2019-01-01", "2019-02-28", "2020-02-29", "2021-03-01", "2040-12-31"]
  children =
    ["Al", "bo", "Cy", "di"].map(name => (Text(name), date(births[rng.below(births.size)])))
  var saved = children.map(
    ((name, born)) => App.new(
      Setup { ..tiny_setup(name, born.text()), effort: least_effort },
      small,
    )
  )
  rng.shuffle(edit saved)

  for today in date("2027-02-26").through(date("2027-03-02"))
      + date("2027-12-30").through(date("2028-03-02")) {
    now = today.start_of_day() + 1s * rng.below(86_000)
    var family = Family.new(saved, now)
    days = birthdays_from(today, children)
    round = List.filled_by(days[0].size, turn => family.shown(now + 30s * turn).setup.child.name)
    expect round.sorted() == days[0].sorted()

    order = days.flat_map(names => names)
    first = order.find(round[0]) else panic("it's one of the children")
    for step in 1..=order.size {
      family.go(:next, now)
      expect family.current().setup.child.name == order[(first + step) % order.size]
    }
  }
}
