import random
import ./helpers { script_of }

fn copies(order: WordOrder, text: Str) -> Int {
  order.slots.count(slot => words.as_text(slot.word) == text)
}

test "a word is repeated only where a sentence needs that" {
  order = WordOrder.new(script_of("Ann").sentences)
  expect ["ONE", "TWO", "THREE"].all(word => copies(order, word) == 2)
  expect ["FOUR", "TWENTY", "HUNDRED", "ABOUT", "TO", "GO"].all(word => copies(order, word) == 1)
}

test "a plain word is repeated sooner than the numbers" {
  script = script_of("Ann", [`celebration in {days} days`, `{days} days until celebration`])
  order = WordOrder.new(script.sentences)
  expect copies(order, "CELEBRATION") == 2 and copies(order, "NINE") == 1
}

test "a count and an age take two sets of numbers, whichever comes first" {
  set_time_limit(120s)
  lines = [`{days} sleeps until {age}`, `{age} in {weeks} weeks`, `today: now {age}`]
  order = WordOrder.new(script_of("Ann", lines).sentences)
  expect ["FOUR", "TWELVE", "FORTY"].all(word => copies(order, word) == 2)
  expect ["HUNDRED", "SLEEPS", "UNTIL", "IN", "WEEKS", "NOW"].all(word => copies(order, word) == 1)
}

test "an age that's alone in its phrase shares the counts' numbers" {
  order = WordOrder.new(script_of("Ann", [`{days} sleeps`, `today: now {age}`]).sentences)
  expect ["FOUR", "TWELVE", "FORTY"].all(word => copies(order, word) == 1)
}

test "every sentence can be read along the sequence" (seed: u32) {
  var rng = random.new(seed)
  sentences = List.filled_by(rng.between(1, 12), _ => Sentence {
    words: List.filled_by(rng.between(1, 6), _ => words.spell("W{rng.below(5)}")),
    is_greeting: false,
  })

  order = WordOrder.new(sentences)
  sequence = order.sequence()
  for at, slot in sequence {
    expect order.slots[slot].earlier.all(earlier => sequence[..at].has(earlier))
  }

  for sentence in sentences {
    var found = 0
    for slot in sequence {
      if found < sentence.words.size and order.slots[slot].word == sentence.words[found] {
        found += 1
      }
    }

    expect found == sentence.words.size
  }
}
