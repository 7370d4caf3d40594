// Chooses whose clock is on the screen. One that was started for one child is a family of one.
import time
import ./app { App }
import ./countdown

// How long each of the children who share the next birthday is shown.
const seconds_per_turn = 30

// How long a key keeps a child on the screen.
const hold_time = 1m

pub type Family {
  apps: List<App>,
  // Who was on the screen at the last beat. Keys act on this child, even if the turn has ended
  // since, because the user hasn't seen the next one yet.
  pub readonly on_screen: Size,
  // When a key was last pressed, until its hold ends.
  last_key: Moment? = none,
  // Names the children who are left out. It's shown before any child's own notice.
  pub notice: Text = "",
}
  claim @on_screen < @apps.size
  // Each child stays on the layout where they were left.
  claim every method except [current] {
    @apps.size == old @apps.size
      and every at in 0..@apps.size { @apps[at].layout() == (old @apps)[at].layout() }
  }

pub fn Family.new(take apps: List<App>, now: Moment, notice: Str = "") -> Family {
  require not apps.is_empty()

  on_screen = whose_turn(apps, now, turn_at(now))
  Family { apps, on_screen, notice }
}

// Returns the children's positions, in the family's order.
fn in_order(apps: [App], now: Moment) -> List<Size> {
  claim result.size == apps.size and every at in result { at < apps.size }
  claim every at in 0..apps.size { result.has(at) }

  positions: List<Size> = List.filled_by(apps.size, at => at)
  positions.sorted_by(at => apps[at].setup.child.rank(apps[at].today(now)))
}

fn days_to_go(app: App, now: Moment) -> Int { app.setup.child.days_to_go(app.today(now)) }

fn turn_at(now: Moment) -> Int { now.seconds().floor_div(seconds_per_turn) }

// How far off the birthday in this clock's caption is.
spec fn wait_of(app: App, now: Moment) -> Int {
  time.days_between(app.today(now), app.next_birthday(now))
}

spec fn is_soonest(app: App, apps: [App], now: Moment) -> Bool {
  every other in apps { wait_of(app, now) <= wait_of(other, now) }
}

spec fn has_birthday(app: App, now: Moment) -> Bool {
  countdown.is_birthday(app.setup.child.born, app.today(now))
}

// Returns the positions of those who share the next birthday.
fn next_up(apps: [App], now: Moment) -> List<Size> {
  require not apps.is_empty()
  claim 1 <= result.size <= apps.size
  claim every at in result { at < apps.size and is_soonest(apps[at], apps, now) }
  claim every at in 0..apps.size {
    if days_to_go(apps[at], now) <= days_to_go(apps[result[0]], now) { result.has(at) }
  }

  claim every at in 0..apps.size {
    if has_birthday(apps[at], now) { result.has(at) }
  }

  waits = apps.map(app => days_to_go(app, now))
  shortest = waits.min()
  in_order(apps, now).filter(at => waits[at] == shortest)
}

fn whose_turn(apps: [App], now: Moment, turn: Int) -> Size {
  require not apps.is_empty()
  claim result < apps.size and is_soonest(apps[result], apps, now)
  claim result == next_up(apps, now)[turn.floor_mod(next_up(apps, now).size)]

  sharing = next_up(apps, now)
  sharing[turn.floor_mod(sharing.size)]
}

// Rule 8: no child is passed over on their birthday. From any turn, theirs comes within one round.
pub proof fn has_a_turn_on_the_day(apps: [App], at: Size, now: Moment, turn: u32) {
  require at < apps.size and has_birthday(apps[at], now)

  claim if next_up(apps, now) returns sharing {
    sharing.find(at) is some(place) and {
      wait = turns_until(place, turn, sharing.size)
      wait < apps.size and whose_turn(apps, now, Int(turn) + wait) == at
    }
  }
}

spec fn turns_until(place: Int, turn: Int, round: Int) -> Int {
  claim if 0 <= place < round {
    0 <= result < round and (turn + result).floor_mod(round) == place
  }

  if round > 0 { (place - turn).floor_mod(round) } else { 0 }
}

// Setting the computer's clock back can't make a hold last longer.
fn Family.is_held(self, now: Moment) -> Bool {
  @last_key is some(pressed) and 0s <= now - pressed < hold_time
}

fn Family.choice(self, now: Moment) -> Size {
  if @is_held(now) { @on_screen } else { whose_turn(@apps, now, turn_at(now)) }
}

// The clock to draw at this moment.
pub fn Family.shown(self, now: Moment) -> read App {
  spec is_left_alone = not (@last_key is some(pressed) and 0s <= now - pressed < 60s)

  // Left alone, it follows the turns, and otherwise stays where it is.
  claim identical(
    result,
    @apps[
      if is_left_alone { whose_turn(@apps, now, now.seconds().floor_div(30)) } else { @on_screen }
    ],
  )

  // Rule 8: it never counts to a birthday while another comes sooner, or on anyone's day.
  claim if is_left_alone { is_soonest(result, @apps, now) }
  claim if is_left_alone and (any app in @apps { has_birthday(app, now) }) {
    has_birthday(result, now)
  }

  @apps[@choice(now)]
}

// The clock that keys act on.
pub fn Family.current(self) -> edit App { @apps[@on_screen] }

// Call this at each beat.
pub fn Family.keep_time(edit self, now: Moment) {
  if not @is_held(now) { @last_key = none }

  // A preview is shorter than a hold, but the computer may have slept through the hold.
  next = @choice(now)
  if next != @on_screen { @apps[@on_screen].end_preview() }
  @on_screen = next
}

// Call this at each key that the clock knows.
pub fn Family.hold(edit self, now: Moment) {
  @last_key = now
  @notice.clear()
}

pub table Direction | step: Int {
  next              | 1
  previous          | -1
}

// Goes to a neighbor in the family's order, wrapping around.
pub fn Family.go(edit self, direction: Direction, now: Moment) {
  @apps[@on_screen].end_preview()
  @apps[@on_screen].dismiss_notice()

  order = in_order(@apps, now)
  place = order.find(@on_screen) else panic("every child has a place in the order")
  @on_screen = order[(place + direction.step).floor_mod(order.size)]
}
