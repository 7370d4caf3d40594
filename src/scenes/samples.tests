// The children, phrases and messages that scenes on several subjects use.
import server/scenarios { HostProcess, main_host, read_file, write_file }
import ./driver { remember, set_time, start, wait_for }
import ./saved_file { Stored, StoredChild, favorites_file }

pub const olivia = `Olivia 2019-03-14 "only {days} sleep(s) until cake" "today: hip hip hooray"`

// The grids that were saved.
pub data Grids { olivia: List<Text>, noah: List<Text>, mia: List<Text> }

// Saves Olivia, Noah and Mia, and sets the time to noon on 7 January 2027.
pub fn make_family() -> Grids {
  write_file("noah.txt", "\{days} day(s) for noah\ntoday: well done\n")
  grids = Grids {
    olivia: remember(olivia),
    noah: remember("Noah 2021-06-20 --phrases noah.txt"),
    mia: remember("Mia 2021-06-20"),
  }

  main_host().edit_disk(disk => disk.files.retain((path, _) => not path.ends_with("noah.txt")))
  expect read_file("noah.txt") is none
  set_time("2027-01-07T12:00:00")
  grids
}

// An earlier version saved this. The only A between MAKE and WISH is the name's.
pub const sophias_favorite = Stored {
  rows: [
    "ABOUTWONLYMDR·ONEJV",
    "THREEMHUNDRED·FORTY",
    "EIGHTYTWENTYW·MONTH",
    "LZBWMLBZDRBMR·HBBBR",
    "FIFTEENINETYD·FIFTY",
    "SEVENTYTHIRTY·SIXTY",
    "SIXTEENTWELVESLEEPW",
    "EIGHTEENONETWOTHREE",
    "FOURTEENMDHAPPYTEND",
    "SEVENTEENBIRTHDAYBJ",
    "FIVELEVENJWTHIRTEEN",
    "NINETEENMAKEZAHOURS",
    "MINUTESMONTHS·PWISH",
    "WEEKSLEEPSZTO·UNTIL",
    "CAKEGOWLNDJZD·WMMBJ",
  ],
  name_column: 13,
  name_row: 6,
}

// The version before `{age}` made this, as Olivia's first layout.
pub const olivias_favorite = Stored {
  rows: [
    "ABOUTWOJ·ONLYZONEZJ",
    "THREERWL·HUNDREDZMH",
    "TWENTYVH·TENINETYVW",
    "EIGHTYRB·THIRTYMAKE",
    "HAPPYBVZ·FIFTYFORTY",
    "THIRTEEN·SEVENTYPPZ",
    "SIXTYLMR·SEVENTEENP",
    "FOURTEEN·NINETEENMZ",
    "FIFTEENZ·SIXTEENTWO",
    "TWELVEWDONEIGHTEENR",
    "THREEJRELEVENFIVEWZ",
    "WEEKSWPMINUTESLEEPS",
    "HOURSVVJVUNTILVCAKE",
    "MONTHSMWISHTORGOWNH",
    "BWBIRTHDAYBDBWDBWDN",
  ],
  name_column: 8,
  name_row: 9,
  child: StoredChild { name: "Olivia", born: "2019-03-14", phrases: [] },
}

// A count beside an age needs more than the usual grid.
pub const room_for_ages = "--grid 22x17"

pub const word_between = `put a word between its count and {age}, or they would read as one number`

pub const olivia_in_2018 = `Olivia 2018-03-14 "1-365 days: nearly {age}"`

pub fn start_olivia(year: Int) -> HostProcess { start("Olivia {year}-03-14 '1-365 days: soon'") }

pub fn save_olivia(year: Int) { _ = remember("Olivia {year}-03-14 '1-365 days: soon'") }

pub const olivias_warning = "Olivia was changed elsewhere. Pressing s again will replace that."

pub fn expect_warning_from_s(clock: HostProcess) {
  before = read_file(favorites_file)
  clock.type_text("s")
  wait_for(clock, olivias_warning)
  expect read_file(favorites_file) == before
}
