// How long remains until a birthday, and what that comes to in each unit that a phrase can count.
import time { Date }
import zone { Zone }

pub const max_days = 365
pub const max_age = 99
pub const minutes_in_day = 24 * 60
const micros_in_minute = 60_000_000

pub type Days = Int where 1 <= it <= max_days
pub type Minutes = Int where 1 <= it <= minutes_in_day
pub type Count = Int where 1 <= it <= max_days
pub type Age = Int where 1 <= it <= max_age

// Days are counted by the calendar, so they're also the number of sleeps.
pub type Remaining = today | eve(Minutes) | days(Days)

pub fn Remaining.whole_days(self) -> Int {
  match self {
    :today => 0
    :eve(_) => 1
    :days(days) => days
  }
}

// All that the clock can ever be asked to say.
pub fn every_remaining() -> List<Remaining> {
  claim every left: Remaining { result.has(left) }

  var all: List<Remaining> = [:today]
  for minutes in 1..=minutes_in_day {
    invariant all.has(:today) and every done: Minutes {
      if done < minutes { all.has(:eve(done)) }
    }

    all.push(:eve(minutes))
  }

  for days in 1..=max_days {
    invariant every done: Days {
      if done < days { all.has(:days(done)) }
    }

    all.push(:days(days))
  }

  all
}

// Someone born on 29 February celebrates on the 28th in other years.
fn birthday_in(year: time.Year, born: Date) -> Date {
  Date { year, month: born.month, day: min(born.day, time.days_in_month(year, born.month)) }
}

pub fn end_of_calendar() -> never { panic("the calendar ends in the year 9999") }

pub spec fn is_birthday(born: Date, date: Date) -> Bool {
  if born.month == 2 and born.day == 29 {
    date.month == 2 and date.day == time.days_in_month(date.year, 2)
  } else {
    date.month == born.month and date.day == born.day
  }
}

// Returns today if that's the birthday.
pub fn next_birthday(born: Date, today: Date) -> Date {
  claim never panics except [end_of_calendar]
  claim before end_of_calendar { today.year == 9999 }

  claim is_birthday(born, result) and 0 <= time.days_between(today, result) <= max_days

  // No birthday is skipped.
  claim every date: Date {
    if is_birthday(born, date) and not date.is_before(today) { not date.is_before(result) }
  }

  this_year = birthday_in(today.year, born)
  if not this_year.is_before(today) { return this_year }
  birthday_in(time.Year.of(today.year + 1) else end_of_calendar(), born)
}

// Returns none if it isn't an age that the clock says, as for a baby's due date.
pub fn age_turned(born: Date, birthday: Date) -> Age? { Age.of(birthday.year - born.year) }

pub fn remaining(born: Date, local: Zone, now: Moment) -> Remaining {
  claim never panics except [end_of_calendar]

  spec date = local.to_local(now).date
  spec wait = local.start_of_day(next_birthday(born, date)).micros() - now.micros()

  // It's the birthday on that date and no other, and until then the days are the calendar's.
  claim (result is :today) == is_birthday(born, date)
  claim result.whole_days() == time.days_between(date, next_birthday(born, date))

  // The eve's last 24 hours are counted in minutes, and a part of one counts as a whole one.
  claim (result is :eve(_))
    == (result.whole_days() == 1 and 0 < wait <= minutes_in_day * micros_in_minute)
  claim if result is :eve(minutes) {
    (minutes - 1) * micros_in_minute < wait <= minutes * micros_in_minute
  }

  today = local.to_local(now).date
  birthday = next_birthday(born, today)
  days = time.days_between(today, birthday)
  if days == 0 { return :today }

  // When the clocks go back, the eve is longer than 24 hours, and begins as a plain day.
  minutes = (local.start_of_day(birthday) - now).micros().ceil_div(micros_in_minute)
  if days == 1 and Minutes.of(minutes) is some(last_minutes) { return :eve(last_minutes) }
  :days(Days.of(days) else panic("birthdays are at most a year apart"))
}

pub type Unit = months | weeks | days | hours | minutes

// Returns how many of this unit remain, to the nearest one. It's none if the unit is too large or
// too small to be worth saying.
pub fn Unit.count(self, left: Remaining) -> Count? {
  // Each unit is counted at just the times that README.md gives, and nothing is on the birthday.
  claim (result is not none) == match self {
    :months => left.whole_days() >= 28
    :weeks => left.whole_days() >= 7
    :days => left is not :today
    :hours => left is :eve(minutes) and minutes >= 60
    :minutes => left is :eve(minutes) and minutes < 60
  }

  // Days and minutes are exact, and the others are never out by more than half of one.
  claim if result is some(count) {
    match self {
      :months => 2 * (count * 365 - left.whole_days() * 12).abs() <= 365
      :weeks => 2 * (count * 7 - left.whole_days()).abs() <= 7
      :days => count == left.whole_days()
      :hours => left is :eve(minutes) and 2 * (count * 60 - minutes).abs() <= 60
      :minutes => left is :eve(minutes) and count == minutes
    }
  }

  match (self, left) {
    (:months, :days(days)) if days >= 28 => (days * 12 + 182) / 365
    (:weeks, :days(days)) if days >= 7 => (days + 3) / 7
    (:days, :days(days)) => days
    (:days, :eve(_)) => 1
    (:hours, :eve(minutes)) if minutes >= 60 => (minutes + 30) / 60
    (:minutes, :eve(minutes)) if minutes < 60 => minutes
    else => none
  }
}
