// The clock's state, and what the user can do to it. There are no ports here, so the caller says
// what time it is.
import time { Date }
import zone { Zone }
import ./countdown { Remaining }
import ./grid { Dimensions, Grid, Place }
import ./phrase { Sentence }
import ./script { Script }
import ./search { Effort }

// How long a sentence stays lit before the next phrase has its turn.
const seconds_per_turn = 8

// The first layout always has this seed, so a grid that was suggested for it will work.
const first_seed = 1

// What doesn't change while the clock runs.
pub data Setup { script: Script, born: Date, local: Zone, effort: Effort = Effort {} }

pub data NoLayout { size: Dimensions, larger: Dimensions? }

NoLayout is Shown {
  fn text(self) -> Text {
    advice = if @larger is some(larger) {
      "Try a larger one: --grid {larger}"
    } else {
      "Grids go no larger than {grid.max_side}x{grid.max_side}, so try fewer or shorter words."
    }

    "No layout was found for a grid of {@size}. {advice}"
  }
}

fn Setup.lay_out(self, size: Dimensions, seed: Int) -> Grid {
  search.find(@script, size, seed, @effort)
    else fail NoLayout { size, larger: search.larger_size(@script, size, first_seed, @effort) }
}

spec fn suits(layout: Grid, script: Script) -> Bool {
  layout.name == script.name and layout.can_say(script.sentences)
}

pub type App {
  pub readonly setup: Frozen<Setup>,
  // Those seen so far, so that the user can go back to one.
  layouts: List<Grid>,
  pub readonly shown: Size = 0,
  last_seed: Int = first_seed,
  pub notice: Text = "",
}
  claim @shown < @layouts.size
  // Any grid that can be on the screen has the child's name, and can say every sentence.
  claim every layout in @layouts { suits(layout, @setup.script) }

pub fn App.new(take setup: Setup, size: Dimensions) -> App {
  layout = setup.lay_out(size, first_seed)
  App { setup: Frozen.of(setup), layouts: [layout] }
}

pub fn App.layout(self) -> read Grid { @layouts[@shown] }

// If no new layout is found, the old one stays, and the next call tries another seed.
pub fn App.next_layout(edit self) {
  @notice.clear()
  if @shown + 1 == @layouts.size {
    @last_seed += 1
    layout = @setup.lay_out(@layout().size, @last_seed) catch e { return @notice.add("{e}") }
    @layouts.push(layout)
  }

  @shown += 1
}

pub fn App.previous_layout(edit self) {
  @notice.clear()
  if @shown > 0 { @shown -= 1 }
}

pub fn App.next_birthday(self, now: Moment) -> Date {
  countdown.next_birthday(@setup.born, @setup.local.to_local(now).date)
}

// What the clock says at one moment.
pub data Reading { left: Remaining, sentence: Sentence, places: List<Place> }

pub fn App.reading(self, now: Moment) -> Reading {
  left = countdown.remaining(@setup.born, @setup.local, now)
  sentence = @setup.script.sentence(left, now.seconds() / seconds_per_turn)
  places = @layout().lights(sentence) else panic("the script lists every sentence that it says")
  Reading { left, sentence, places }
}
