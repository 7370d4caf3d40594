// Chooses whose clock is on the screen. One that was started for one child is a family of one.
import ./app { App }

// How long each of the children who share the next birthday is shown.
const seconds_per_turn = 30

// How long a key keeps a child on the screen.
const hold_time = 1m

pub type Family {
  apps: List<App>,
  // Who was on the screen at the last beat. Keys act on this child, even if the turn has ended
  // since, because the user hasn't seen the next one yet.
  pub readonly on_screen: Size,
  // When a key was last pressed, until its hold ends.
  last_key: Moment? = none,
  // Names the children who are left out. It's shown before any child's own notice.
  pub notice: Text = "",
}
  claim @on_screen < @apps.size

pub fn Family.new(take apps: List<App>, now: Moment, notice: Str = "") -> Family {
  require not apps.is_empty()

  on_screen = whose_turn(apps, now, turn_at(now))
  Family { apps, on_screen, notice }
}

// Returns the children's positions, in the family's order.
fn in_order(apps: [App], now: Moment) -> List<Size> {
  positions: List<Size> = List.filled_by(apps.size, at => at)
  positions.sorted_by(at => apps[at].setup.child.rank(apps[at].today(now)))
}

fn days_to_go(app: App, now: Moment) -> Int { app.setup.child.days_to_go(app.today(now)) }

fn turn_at(now: Moment) -> Int { now.seconds().floor_div(seconds_per_turn) }

// Those who share the next birthday take turns.
fn whose_turn(apps: [App], now: Moment, turn: Int) -> Size {
  require not apps.is_empty()
  claim result < apps.size

  order = in_order(apps, now)
  next_up = order.filter(at => days_to_go(apps[at], now) == days_to_go(apps[order[0]], now))
  next_up[turn.floor_mod(next_up.size)]
}

// Setting the computer's clock back can't make a hold last longer.
fn Family.is_held(self, now: Moment) -> Bool {
  @last_key is some(pressed) and pressed <= now < pressed + hold_time
}

fn Family.choice(self, now: Moment) -> Size {
  if @is_held(now) { @on_screen } else { whose_turn(@apps, now, turn_at(now)) }
}

// The clock to draw at this moment.
pub fn Family.shown(self, now: Moment) -> read App { @apps[@choice(now)] }

// The clock that keys act on.
pub fn Family.current(self) -> edit App { @apps[@on_screen] }

// Call this at each beat.
pub fn Family.keep_time(edit self, now: Moment) {
  if not @is_held(now) { @last_key = none }

  // A preview is shorter than a hold, but the computer may have slept through the hold.
  next = @choice(now)
  if next != @on_screen { @apps[@on_screen].end_preview() }
  @on_screen = next
}

// Call this at each key that the clock knows.
pub fn Family.hold(edit self, now: Moment) {
  @last_key = now
  @notice.clear()
}

pub table Direction | step: Int {
  next              | 1
  previous          | -1
}

// Goes to a neighbor in the family's order, wrapping around.
pub fn Family.go(edit self, direction: Direction, now: Moment) {
  @apps[@on_screen].end_preview()
  @apps[@on_screen].notice.clear()

  order = in_order(@apps, now)
  place = order.find(@on_screen) else panic("every child has a place in the order")
  @on_screen = order[(place + direction.step).floor_mod(order.size)]
}
