import ./helpers { date, moment }

fn left_at(born: Str, now: Str, rule: Str = "UTC0") -> Remaining {
  local = zone.parse_posix(rule) else panic("not a time zone: {rule}")
  remaining(date(born), local, moment(now))
}

test "the birthday runs from midnight to midnight" {
  expect left_at("2019-03-14", "2027-03-12T23:59:59Z") == :days(2)
  expect left_at("2019-03-14", "2027-03-13T00:00:00Z") == :eve(1440)
  expect left_at("2019-03-14", "2027-03-13T23:59:59.999Z") == :eve(1)
  expect left_at("2019-03-14", "2027-03-14T00:00:00Z") == :today
  expect left_at("2019-03-14", "2027-03-14T23:59:59Z") == :today
  expect left_at("2019-03-14", "2027-03-15T00:00:00Z") == :days(365)
}

test "even a microsecond counts as a whole minute" {
  expect left_at("2019-03-14", "2027-03-13T23:59:59.999999Z") == :eve(1)
  expect left_at("2019-03-14", "2027-03-13T23:58:59.999999Z") == :eve(2)
}

test "midnight is the kitchen's own" {
  expect left_at("2019-03-14", "2027-03-13T15:00:00Z", "JST-9") == :today
  expect left_at("2019-03-14", "2027-03-14T04:30:00Z", "EST5") == :eve(30)
}

test "an eve on which the clocks change counts real minutes" {
  london = "GMT0BST,M3.5.0/1,M10.5.0"
  expect left_at("2019-03-29", "2027-03-28T00:00:00Z", london) == :eve(23 * 60)
  expect left_at("2019-11-01", "2027-10-30T23:30:00Z", london) == :days(1)
  expect left_at("2019-11-01", "2027-10-31T00:00:00Z", london) == :eve(24 * 60)
}

test "the year of the date doesn't matter" {
  expect left_at(each("1950-03-14", "2027-03-14", "2999-03-14"), "2027-03-04T12:00:00Z")
    == :days(10)
}

// Turns the pages of a calendar until it comes to the birthday.
fn sleeps_by_walking(born: Date, today: Date) -> Int {
  var day = today, sleeps = 0
  loop {
    next = day.plus_days(1) else panic("the calendar ended")
    if day.month == born.month and day.day == born.day { return sleeps }
    if born.month == 2 and born.day == 29 and day.month == 2 and next.month == 3 { return sleeps }
    day = next
    sleeps += 1
  }
}

test "the days agree with a calendar, around leap years and a century" {
  born = date(each("2020-01-01", "2020-02-28", "2020-02-29", "2020-03-01", "2020-12-31"))
  first_year = each(2027, 2099)
  for today in date("{first_year}-01-01").through(date("{first_year + 2}-12-31")) {
    left = remaining(born, Zone.new_utc(), today.start_of_day() + 12h)
    expect left.whole_days() == sleeps_by_walking(born, today)
  }
}

// These change their clocks by an hour or half of one, and skip or repeat the time around midnight.
const odd_zones = [
  "GMT0BST,M3.5.0/1,M10.5.0",
  "CST5CDT,M3.2.0/0,M11.1.0/1",
  "AAA4BBB,M9.1.6/24,M4.1.6/24",
  "AAA-10:30BBB-11,M10.1.0,M4.1.0",
]

test "the minutes run out just as the birthday begins, whenever the clocks change" {
  local = zone.parse_posix(each(odd_zones)) else panic("not a time zone")
  from = date(each("2027-01-01", "2027-07-01")).start_of_day()
  change = local.next_change(from) else panic("the clocks never change")
  born = local.to_local(change + each(0h, 24h)).date

  var eves = 0
  for step in -300..300 {
    now = change + 10m * step + 1s
    :eve(minutes) = remaining(born, local, now) else continue
    expect remaining(born, local, now + 1m * (minutes - 1)) == :eve(1)
    expect remaining(born, local, now + 1m * minutes) == :today
    eves += 1
  }

  expect eves >= 23 * 6
}

test "each unit is counted while it's worth saying" {
  expect Unit.months.count(:days(365)) == 12 and Unit.months.count(:days(28)) == 1
  expect Unit.months.count(:days(27)) is none
  expect Unit.weeks.count(:days(11)) == 2 and Unit.weeks.count(:days(7)) == 1
  expect Unit.weeks.count(:days(6)) is none
  expect Unit.hours.count(:eve(1440)) == 24 and Unit.hours.count(:eve(60)) == 1
  expect Unit.hours.count(:eve(59)) is none
  expect Unit.minutes.count(:eve(59)) == 59 and Unit.minutes.count(:eve(60)) is none
}

test "every_remaining leaves nothing out" (left: Remaining) { expect every_remaining().has(left) }
