// All that one clock can say: a name, and the sentences that its phrases make over a whole year,
// at every age.
import ./countdown { Age, Remaining, max_age }
import ./phrase { Phrase, Sentence }
import ./words { Word }

pub type Script {
  pub readonly name: Word,
  // The grid has to hold each of these.
  pub readonly sentences: List<Sentence>,
  phrases: List<Phrase>,
}
  // Rule 4: the list has whatever may be said, at any time and any age, so one grid lasts.
  claim every left: Remaining {
    every age: Age? {
      every sentence: Sentence {
        if is_sayable(@phrases, left, age, sentence) { @sentences.has(sentence) }
      }
    }
  }

fn built_in(lines: [Str]) -> List<Phrase> {
  lines.map(line => phrase.parse(line) catch e { panic("a built-in phrase is wrong: {e}") })
}

const standard_phrases = built_in([
  `{days} sleep(s) to go`,
  `about {weeks} week(s) until cake`,
  `about {months} month(s) to go`,
  `about {hours} hour(s) until cake`,
  `only {minutes} minute(s) to go`,
  `today: happy birthday`,
  `today: make a wish`,
])

// These fill the times for which the user has no phrase.
const spare_phrases = built_in([`{days} day(s) to go`, `today: happy birthday`])

// A phrase with no `{age}` isn't told the age, so it says the same in every year.
spec fn said_by(candidate: Phrase, left: Remaining, age: Age?) -> Sentence? {
  if candidate.has_age() { candidate.say(left, age) } else { candidate.say(left, none) }
}

// The spare phrases only speak when all of the user's are silent.
spec fn is_sayable(phrases: [Phrase], left: Remaining, age: Age?, sentence: Sentence) -> Bool {
  opaque
  if phrases.any(candidate => said_by(candidate, left, age) is not none) {
    phrases.any(candidate => said_by(candidate, left, age) == sentence)
  } else {
    spare_phrases.any(spare => spare.say(left, none) == sentence)
  }
}

fn sentences_at(phrases: [Phrase], left: Remaining, age: Age?) -> List<Sentence> {
  claim not result.is_empty()
  claim every sentence: Sentence {
    result.has(sentence) == is_sayable(phrases, left, age, sentence)
  }

  said = phrases.filter_map(candidate => {
    candidate.say(left, if candidate.has_age() { age } else { none })
  })

  if said.is_empty() { spare_phrases.filter_map(spare => spare.say(left, none)) } else { said }
}

// Whether the set has all that this phrase says, at each age up to `last`.
spec fn has_ages(sentences: Set<Sentence>, candidate: Phrase, last: Int) -> Bool {
  every left: Remaining {
    every age: Age {
      if age <= last and candidate.say(left, age) is some(sentence) { sentences.has(sentence) }
    }
  }
}

// What may be said at some age may be said with none, unless it comes from a phrase with `{age}`.
proof fn only_adds_ages(phrases: [Phrase], left: Remaining, age: Age?, sentence: Sentence) {
  claim if is_sayable(phrases, left, age, sentence) {
    is_sayable(phrases, left, none, sentence)
      or (age is not none and any candidate in phrases {
        candidate.has_age() and candidate.say(left, age) == sentence
      })
  }
}

fn add_every_age(edit sentences: Set<Sentence>, candidate: Phrase, year: [Remaining]) {
  proved require every left: Remaining { year.has(left) }
  claim every sentence in old sentences { sentences.has(sentence) }
  claim has_ages(sentences, candidate, max_age)

  for age in 1..=max_age {
    invariant has_ages(sentences, candidate, age - 1)

    sentences.extend(year.filter_map(left => candidate.say(left, age)))
  }
}

// With no phrases, the clock has standard ones.
pub fn Script.new(name: Word, given: [Phrase]) -> Script {
  claim result.name == name and (given.is_empty() or result.phrases == given)

  phrases = if given.is_empty() { standard_phrases } else { copy given }
  var sentences = Set<Sentence>()
  year = countdown.every_remaining()
  for at, left in year {
    invariant every done in year[..at] {
      every sentence: Sentence {
        if is_sayable(phrases, done, none, sentence) { sentences.has(sentence) }
      }
    }

    sentences.extend(sentences_at(phrases, left, none))
  }

  // An age adds nothing but the sentences that say it.
  for at, candidate in phrases {
    invariant every left: Remaining {
      every sentence: Sentence {
        if is_sayable(phrases, left, none, sentence) { sentences.has(sentence) }
      }
    }

    invariant every done in phrases[..at] {
      if done.has_age() { has_ages(sentences, done, max_age) }
    }

    if candidate.has_age() { add_every_age(edit sentences, candidate, year) }
  }

  prove every left: Remaining {
    every age: Age? {
      every sentence: Sentence {
        if is_sayable(phrases, left, age, sentence) { sentences.has(sentence) }
      }
    }
  } by {
    only_adds_ages(phrases, left, age, sentence)
  }

  Script { name, sentences: sentences.keys(), phrases }
}

pub spec fn Script.may_say(self, left: Remaining, age: Age?, sentence: Sentence) -> Bool {
  is_sayable(@phrases, left, age, sentence)
}

// The phrases that are true take turns.
pub fn Script.sentence(self, left: Remaining, age: Age?, turn: Int) -> Sentence {
  claim never panics
  claim @may_say(left, age, result) and @sentences.has(result)
  claim not result.words.is_empty() and result.is_greeting == (left is :today)

  choices = sentences_at(@phrases, left, age)
  choices[turn.floor_mod(choices.size)]
}
