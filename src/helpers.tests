import time
import zone
import extra/tui
import ./app { Setup }
import ./phrase
import ./script { Script }
import ./search
import ./words

pub fn script_of(name: Str, lines: [Str] = []) -> Script {
  Script.new(words.spell_name(name), lines.map(line => phrase.parse(line)))
}

// Keeps tests fast, at the price of looser layouts.
pub const quick = search.Effort { attempts: 3, work_per_attempt: 300_000 }

// The shortest script that covers a whole year: SOON and YAY.
pub fn tiny_script(name: Str) -> Script { script_of(name, ["1-365 days: soon", "today: yay"]) }

pub fn moment(text: Str) -> Moment { time.parse(text) else panic("not a time: {text}") }

// The birthday is 14 March, in UTC.
pub fn setup_of(take script: Script) -> Setup {
  born = time.Date { year: 2019, month: 3, day: 14 }
  Setup { script, born, local: zone.Zone.new_utc(), effort: quick }
}

// Reads the lit letters as a person would. A word ends at a dark cell or at the end of its row.
pub fn lit_words(frame: tui.Frame) -> Text {
  var read = ""
  for row in frame.runs() {
    for run in row {
      read.add(if run.style.reverse { run.text.replace(" ", "") } else { " " })
    }

    read.add(" ")
  }

  read.words().list().join(" ")
}
