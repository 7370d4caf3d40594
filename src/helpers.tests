import ./phrase
import ./script { Script }
import ./words

pub fn script_of(name: Str, lines: [Str] = []) -> Script {
  Script.new(words.spell_name(name), lines.map(line => phrase.parse(line)))
}
