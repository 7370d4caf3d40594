// All that one clock can say: a name, and the sentences that its phrases make over a whole year.
import ./countdown { Remaining }
import ./phrase { Phrase, Sentence }
import ./words { Word }

pub type Script {
  pub readonly name: Word,
  // The grid has to hold each of these.
  pub readonly sentences: List<Sentence>,
  phrases: List<Phrase>,
}

fn built_in(lines: [Str]) -> List<Phrase> {
  lines.map(line => phrase.parse(line) catch e { panic("a built-in phrase is wrong: {e}") })
}

const standard_phrases = built_in([
  `{days} sleep(s) to go`,
  `about {weeks} week(s) until cake`,
  `about {months} month(s) to go`,
  `about {hours} hour(s) until cake`,
  `only {minutes} minute(s) to go`,
  `today: happy birthday`,
  `today: make a wish`,
])

// These fill the times for which the user has no phrase.
const spare_phrases = built_in([`{days} day(s) to go`, `today: happy birthday`])

fn sentences_at(phrases: [Phrase], left: Remaining) -> List<Sentence> {
  said = phrases.filter_map(candidate => candidate.say(left))
  if said.is_empty() { spare_phrases.filter_map(spare => spare.say(left)) } else { said }
}

// With no phrases, the clock has standard ones.
pub fn Script.new(name: Word, given: [Phrase]) -> Script {
  phrases = if given.is_empty() { standard_phrases } else { copy given }
  var sentences = Set<Sentence>()
  for left in countdown.every_remaining() { sentences.extend(sentences_at(phrases, left)) }
  Script { name, sentences: sentences.keys(), phrases }
}

// The phrases that are true take turns.
pub fn Script.sentence(self, left: Remaining, turn: Int) -> Sentence {
  choices = sentences_at(@phrases, left)
  choices[turn.floor_mod(choices.size)]
}
