// Merges sentences into slots: the words that the grid has to hold, and which must come before
// which. Sentences share a slot wherever that doesn't ask for a word to come before itself.
import ./phrase { Sentence }
import ./words { Word }

// `earlier` and `later` are the slots that some sentence reads just before and just after this one.
pub data Slot {
  word: Word,
  is_in_greeting: Bool = false,
  earlier: List<Size> = [],
  later: List<Size> = [],
}

// What a slot's sentences have in common. The later of a sentence's two numbers has its own set of
// number words. If it borrowed from the first set, the words between them would be needed again and
// again, and so would the numbers.
data Need { word: Word, is_in_second_number: Bool }

fn need_at(sentence: Sentence, position: Size) -> Need {
  word = sentence.words[position]
  is_late = sentence.second_number_hint is some(start) and position >= start
  Need { word, is_in_second_number: is_late and words.is_number(word) }
}

pub type WordOrder {
  pub readonly slots: List<Slot> = [],
  by_need: Map<Need, List<Size>> = Map(),
  // For each slot, all those that must come after it, directly or not.
  followers: List<Set<Size>> = [],
}

pub fn WordOrder.new(sentences: [Sentence]) -> WordOrder {
  // The longest numbers go first, as they show which words are needed twice (ONE HUNDRED ONE).
  longest_first = sentences.sorted_by(
    sentence => (-sentence.words.count(word => words.is_number(word)), -sentence.words.size)
  )

  var order = WordOrder {}
  for sentence in longest_first { order.add(sentence) }
  order
}

// Returns all the slots, each before those that must follow it.
pub fn WordOrder.sequence(self) -> List<Size> {
  List.filled_by(@slots.size, slot => Size(slot)).sorted_by(slot => -@followers[slot].size)
}

fn WordOrder.add(edit self, sentence: Sentence) {
  // Numbers choose first. Sharing one CAKE between "cake in ten days" and "ten days until cake"
  // would take a second copy of every number.
  positions = List
    .filled_by(sentence.words.size, at => Size(at))
    .sorted_by(at => (not words.is_number(sentence.words[at]), -sentence.words[at].size))

  var chosen = List<Choice>()
  for position in positions {
    need = need_at(sentence, position)
    slot = @shared_slot(need, position, chosen) else @new_slot(need)
    if sentence.is_greeting { @slots[slot].is_in_greeting = true }
    chosen.push(Choice { position, slot })
  }

  chosen.sort_by(choice => choice.position)
  for at in 1..chosen.size { @link(chosen[at - 1].slot, chosen[at].slot) }
}

// The slot for the word at this position in a sentence.
data Choice { position: Size, slot: Size }

// Returns the slot for this word that agrees with the choices so far and adds the fewest new
// demands on the order, if there is one.
fn WordOrder.shared_slot(self, need: Need, position: Size, chosen: [Choice]) -> Size? {
  var best: Size? = none, most_settled = -1
  for slot in try @by_need.get(need) {
    pairs = chosen.map(other => {
      if other.position < position { (other.slot, slot) } else { (slot, other.slot) }
    })

    if pairs.any(((first, second)) => first == second or @precedes(second, first)) { continue }

    settled = pairs.count(((first, second)) => @precedes(first, second))
    if settled > most_settled { (best, most_settled) = (slot, settled) }
  }

  best
}

fn WordOrder.precedes(self, first: Size, second: Size) -> Bool { @followers[first].has(second) }

fn WordOrder.new_slot(edit self, need: Need) -> Size {
  slot = @slots.size
  @slots.push(Slot { word: need.word })
  @followers.push(Set())
  @by_need.get_or_insert(need, []).push(slot)
  slot
}

fn WordOrder.link(edit self, first: Size, second: Size) {
  if @precedes(first, second) { return }
  @slots[first].later.push(second)
  @slots[second].earlier.push(first)

  var gained = copy @followers[second]
  gained.add(second)
  for slot, edit followers in @followers {
    if (slot == first or followers.has(first)) and not followers.has(second) {
      followers.add_all(gained)
    }
  }
}
