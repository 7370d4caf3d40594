import ./phrase
import ./script { Script }
import ./search
import ./words

pub fn script_of(name: Str, lines: [Str] = []) -> Script {
  Script.new(words.spell_name(name), lines.map(line => phrase.parse(line)))
}

// Keeps tests fast, at the price of looser layouts.
pub const quick = search.Effort { attempts: 3, work_per_attempt: 300_000 }

// The shortest script that covers a whole year: SOON and YAY.
pub fn tiny_script(name: Str) -> Script { script_of(name, ["1-365 days: soon", "today: yay"]) }
