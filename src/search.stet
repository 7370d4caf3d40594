// Looks for a layout by simulated annealing, on the order in which words are packed. Nothing here
// is trusted: a grid is handed out only after it has said every sentence.
//
// A layout depends on every weight, temperature and measure of work here, on the order in which
// random numbers are drawn, and on word_order.stet and packing.stet. Changing any of those changes
// everybody's layouts, apart from their saved favorites, and may change the grids that are offered.
import random { Rng }
import ./grid { Dimensions, Grid, NameStart, max_side }
import ./packing { Packing, Plan, vacant }
import ./script { Script }
import ./word_order { Slot, WordOrder }
import ./words { Word }

// The standard phrases fit this with room for words to cross the name, and it fits an 80x24 screen.
pub const standard_size = Dimensions { columns: 19, rows: 15 }

const largest_size = Dimensions { columns: max_side, rows: max_side }

// Effort is counted and not timed, so a seed gives the same layout on every machine.
pub data Effort { attempts: Int = 5, work_per_attempt: Int = 40_000_000 } where attempts >= 1

spec fn is_layout_for(found: Grid, script: Script, size: Dimensions) -> Bool {
  found.size == size
    and found.name == script.name
    and found.can_say(script.sentences)
    and found.keeps_name_for_the_day(script.sentences)
    and found.greets_apart_from_name(script.sentences)
}

// Returns none if no layout was found, though there may still be one.
pub fn find(script: Script, size: Dimensions, seed: Int, effort: Effort = Effort {}) -> Grid? {
  claim if result is some(found) { is_layout_for(found, script, size) }

  claim if fits_at_once(script, size, seed, effort) { result is not none }

  if not has_room(script, size) { return none }

  order = WordOrder.new(script.sentences)
  for attempt in 0..effort.attempts {
    if make_attempt(script, order, size, seed, attempt, effort) is some(found) { return found }
  }

  none
}

// Whether `find` succeeds at its first attempt.
pub fn fits_at_once(script: Script, size: Dimensions, seed: Int, effort: Effort) -> Bool {
  has_room(script, size)
    and make_attempt(script, WordOrder.new(script.sentences), size, seed, 0, effort) is not none
}

fn has_room(script: Script, size: Dimensions) -> Bool {
  script.name.size <= size.rows and longest_word(script) <= size.columns
}

fn make_attempt(
  script: Script,
  order: WordOrder,
  size: Dimensions,
  seed: Int,
  attempt: Int,
  effort: Effort,
) -> Grid? {
  claim if result is some(found) { is_layout_for(found, script, size) }

  var rng = random.stream(seed, attempt)
  goal = Goal { name: script.name, size, minds_looks: attempt < attempts_for_looks }
  found = try lay_out(script, order, goal, effort, edit rng)
  if found.keeps_name_for_the_day(script.sentences) { return found }

  // One sentence crosses the whole name, so try again with no word through its first letter. The
  // letters beside that one may still happen to spell a word with it.
  first_letter = try script.name.find_where(char => grid.is_needed_in(script.name, char))
  second = try lay_out(script, order, Goal { ..goal, uncrossed: first_letter }, effort, edit rng)
  if second.keeps_name_for_the_day(script.sentences) { second } else { none }
}

// Finds a plan, packs the words by it, and checks the grid that comes out.
fn lay_out(script: Script, order: WordOrder, goal: Goal, effort: Effort, edit rng: Rng) -> Grid? {
  claim if result is some(found) {
    found.size == goal.size
      and found.name == script.name
      and found.can_say(script.sentences)
      and found.greets_apart_from_name(script.sentences)
  }

  plan = try anneal(order, goal, effort.work_per_attempt, edit rng)
  rows = goal.pack(order, plan).cells.chunks(goal.size.columns).map(row => copy row)
  found = finish(rows, script.name, plan, edit rng)
  if found.size != goal.size { panic("a layout that fits has extra rows") }
  if not found.can_say(script.sentences) { panic("a layout that fits lacks a sentence") }
  if not found.greets_apart_from_name(script.sentences) { panic("the name hides a word") }
  found
}

// Returns a grid that's larger than `size`, in which `find` succeeds with this seed. It's none if
// even the largest grid fails.
pub fn larger_size(
  script: Script,
  size: Dimensions,
  seed: Int,
  effort: Effort = Effort {},
) -> Dimensions? {
  claim if result is some(larger) {
    larger.columns >= size.columns and larger.rows >= size.rows and larger != size
  }

  claim if result is some(larger) { fits_at_once(script, larger, seed, effort) }
  claim if result is none {
    size == largest_size or not fits_at_once(script, largest_size, seed, effort)
  }

  least_columns = max(size.columns, longest_word(script))
  least_rows = max(size.rows, script.name.size)

  // A binary search, on how much to grow. Terminals have more columns to spare than rows.
  var low = 0, high = 2 * max_side, smallest: Dimensions? = none
  while low < high {
    invariant if smallest is none { high == 2 * max_side }

    // Until some size fits, the search keeps growing, so the last that it tries is the largest.
    invariant if smallest is none and low == high {
      size == largest_size or not fits_at_once(script, largest_size, seed, effort)
    }

    growth = (low + high) / 2
    larger = Dimensions {
      columns: min(least_columns + growth, max_side),
      rows: min(least_rows + growth * 2 / 3, max_side),
    }

    // Asking for a fit at the first attempt leaves room for other layouts too.
    if larger != size and fits_at_once(script, larger, seed, effort) {
      (smallest, high) = (larger, growth)
    } else {
      low = growth + 1
    }
  }

  smallest
}

fn longest_word(script: Script) -> Int {
  script.sentences.flat_map(sentence => sentence.words.map(word => word.size)).max() else 0
}

// In a tight grid, the later attempts settle for any layout that fits.
const attempts_for_looks = 2

data Goal {
  name: read Word,
  size: Dimensions,
  minds_looks: Bool,
  // The position in the name of a letter that no word may cross.
  uncrossed: Size? = none,
}

fn Goal.pack(self, order: WordOrder, plan: Plan) -> Packing {
  packing.pack(order.slots, @name, @size, plan, @uncrossed)
}

// A cost is counted in letters written, and these weights say what else is worth how many. They're
// rules of thumb, and not derived.
//
// Only a plan that fits can be used, so a cell past the grid's end costs more than a letter. It
// isn't ruled out, since the way from one plan that fits to a better one may lead through it.
const cost_per_overflowing_cell = 2

// A word through the name is what makes it an acrostic, so it's worth a long word's letters.
const reward_per_crossed_row = 8

// This counts from the edge of the middle two fifths, in which any column will do. It's less than
// a crossing, so that the name may move a little farther out to get another word through it.
const cost_per_column_off_center = 4

// A good layout fits, shares letters, and runs words through a name that's near the middle.
fn Goal.cost(self, packed: Packing, name_start: NameStart) -> Int {
  bulk = cost_per_overflowing_cell * packed.overflow + packed.letters
  if not @minds_looks { return bulk }

  off_center = max((name_start.column - @size.columns / 2).abs() - @size.columns / 5, 0)
  bulk + cost_per_column_off_center * off_center - reward_per_crossed_row * packed.crossed_rows.size
}

fn Goal.any_start(self, edit rng: Rng) -> NameStart {
  NameStart { column: rng.below(@size.columns), row: rng.between(0, @size.rows - @name.size) }
}

// At first a change that costs three more letters is taken about one time in three. By the end,
// even one more letter hardly ever is.
const first_temperature = 3.0
const last_temperature = 0.3

// Work stands in for time, and is counted in places tried. A step also fills each cell, and copies
// the plan and follows the order for each slot. That's taken to cost this many tries, so that steps
// whose words all fit at once still use up the budget at about the right rate.
const work_per_slot = 10

// Returns the best plan that it comes across whose words all fit.
fn anneal(order: WordOrder, goal: Goal, budget: Int, edit rng: Rng) -> Plan? {
  var plan = Plan { sequence: order.sequence(), name_start: goal.any_start(edit rng) }
  var plan_cost = Int.max_value(), best: Plan? = none, best_cost = Int.max_value(), work = 0
  while work < budget {
    var changed = copy plan
    if rng.chance(0.1) {
      changed.name_start = goal.any_start(edit rng)
    } else {
      move_a_word(edit changed.sequence, order.slots, edit rng)
    }

    packed = goal.pack(order, changed)
    work += packed.work + packed.cells.size + work_per_slot * order.slots.size
    changed_cost = goal.cost(packed, changed.name_start)
    if packed.overflow == 0 and changed_cost < best_cost {
      (best, best_cost) = (changed, changed_cost)
    }

    progress = F64(work) / F64(budget)
    temperature = first_temperature * (last_temperature / first_temperature).pow(progress)
    if rng.float() < ((F64(plan_cost) - F64(changed_cost)) / temperature).exp() {
      (plan, plan_cost) = (changed, changed_cost)
    }
  }

  best
}

// Moves one slot to anywhere between those that it must follow and those that must follow it.
fn move_a_word(edit sequence: List<Size>, slots: [Slot], edit rng: Rng) {
  moved = sequence.remove(rng.below(sequence.size))
  first = (sequence.find_last_where(other => slots[moved].earlier.has(other)) else -1) + 1
  last = sequence.find_where(other => slots[moved].later.has(other)) else sequence.size
  sequence.insert(rng.between(first, last), moved)
}

// With no vowels, filler is unlikely to spell anything that a child shouldn't read.
const filler = "BDHJLMNPRVWZ".char_list()

// Spreads any unused rows among the others, without parting the name, and fills the vacant cells.
fn finish(take rows: List<List<Char>>, name: Word, plan: Plan, edit rng: Rng) -> Grid {
  var start = plan.name_start, spare = List<List<Char>>()
  while rows.size > start.row + name.size and is_unused(rows[rows.size - 1]) {
    spare.push(rows.remove(rows.size - 1))
  }

  for row in take spare {
    at = rng.below(rows.size - name.size + 2)
    if at <= start.row {
      rows.insert(at, row)
      start.row += 1
    } else {
      rows.insert(at + name.size - 1, row)
    }
  }

  for edit row in rows {
    for edit cell in row {
      if cell == vacant { cell = filler[rng.below(filler.size)] }
    }
  }

  Grid.of(rows, name, start) else panic("packing leaves the name's column alone")
}

fn is_unused(row: [Char]) -> Bool { row.all(cell => cell == vacant or cell == grid.ornament) }
