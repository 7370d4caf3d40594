// The clock's state, and what the user can do to it. There are no ports here, so the caller says
// what time it is.
import time { Date }
import zone { Zone }
import ./child { Child }
import ./countdown { Remaining }
import ./failure { Mistake, Trouble }
import ./favorites { ChangedElsewhere, Entry, Kept }
import ./grid { Dimensions, Grid, Place }
import ./notice { Notice }
import ./phrase { Sentence }
import ./script { Script }
import ./search { Effort }

// How long a sentence stays lit before the next phrase has its turn.
const seconds_per_turn = 8

// The first layout always has this seed, so a grid that was suggested for it will work.
const first_seed = 1

const tour: List<Remaining> = [
  :days(365),
  :days(240),
  :days(180),
  :days(101),
  :days(56),
  :days(30),
  :days(14),
  :days(7),
  :days(3),
  :days(2),
  :eve(1440),
  :eve(600),
  :eve(180),
  :eve(45),
  :eve(20),
  :eve(5),
  :eve(2),
  :eve(1),
]

// A preview stays on the birthday for several stops. It always ends by itself, so that a stray key
// can't leave the clock saying the wrong thing.
const finale = List.filled(6, Remaining.today)

const no_favorite_yet = "There's no favorite yet. Press s to save one."

// What doesn't change while the clock runs.
pub data Setup {
  child: Child,
  script: Script,
  local: Zone,
  // It's false if the clock was started with this child's name and date.
  is_in_family_clock: Bool = false,
  effort: Effort = Effort {},
} where script.name == child.capitals

pub fn Setup.new(take child: Child, take local: Zone) -> Setup fails Mistake {
  phrases = child.phrases.map(line => phrase.parse(line) catch e {
    fail Mistake { message: "can't use the phrase \"{line}\": {e}" }
  })

  script = Script.new(child.capitals, phrases)
  Setup { child, script, local }
}

pub data NoLayout { size: Dimensions, larger: Dimensions? }

NoLayout is Shown {
  fn text(self) -> Text {
    advice = if @larger is some(larger) {
      "Try a larger one: --grid {larger}"
    } else {
      "Grids go no larger than {grid.max_side}x{grid.max_side}, so try fewer or shorter words."
    }

    "No layout was found for a grid of {@size}. {advice}"
  }
}

// The family clock takes no --grid, so the one that's offered wouldn't work by itself there.
pub fn Setup.explain(self, refusal: NoLayout) -> Text {
  needs_child = @is_in_family_clock and refusal.larger is not none
  if needs_child { "{refusal}, after this child's name and date" } else { "{refusal}" }
}

// Whether the clock is sure to start with this size, as App.new claims.
fn Setup.starts_with(self, size: Dimensions) -> Bool {
  search.fits_at_once(@script, size, first_seed, @effort)
}

// The grid that's offered is larger and works. There's none only if the largest was tried too.
spec fn Setup.is_good_advice(self, refusal: NoLayout) -> Bool {
  largest = Dimensions { columns: 100, rows: 100 }
  if refusal.larger is some(larger) {
    larger.columns >= refusal.size.columns
      and larger.rows >= refusal.size.rows
      and larger != refusal.size
      and @starts_with(larger)
  } else {
    refusal.size == largest or not @starts_with(largest)
  }
}

fn Setup.lay_out(self, size: Dimensions, seed: Int) -> Grid {
  claim if fails NoLayout(refusal) { refusal.size == size and @is_good_advice(refusal) }

  search.find(@script, size, seed, @effort)
    else fail NoLayout { size, larger: search.larger_size(@script, size, first_seed, @effort) }
}

// Why a favorite is set aside.
table Flaw    | reason: Str {
  lights_name | "Your favorite would light the name before the birthday"
  lacks_words | "Your favorite can't say these phrases"
}

fn flaw_in(layout: Grid, script: Script) -> Flaw? {
  if not layout.keeps_name_for_the_day(script.sentences) { return :lights_name }
  if not layout.can_say(script.sentences) { return :lacks_words }
  none
}

// Where the favorite is among the layouts, or why it isn't one of them.
type Favorite = at(Size) | absent | set_aside(Flaw) | unreadable(Text)

pub type App {
  pub readonly setup: Frozen<Setup>,
  // Those seen so far, so that the user can go back to one.
  layouts: List<Grid>,
  pub readonly shown: Size = 0,
  next_seed: Int = first_seed,
  favorite: Favorite = :absent,
  // What was kept for the child when this clock read the file, or last saved it.
  known: Entry?,
  pub readonly notice: Notice = :blank,
  // A search is slower than a held key repeats, so no other starts until this is cleared.
  pub has_just_searched: Bool = false,
  // The stops of a preview that are still to come. The first is shown in place of the real time.
  preview: List<Remaining> = [],
}
  claim @shown < @layouts.size and (if @favorite is :at(at) { at < @layouts.size })
  // Any grid that can be on the screen has the child's name, and can say every sentence.
  claim every layout in @layouts { layout.name == @setup.script.name }
  claim every layout in @layouts {
    every sentence in @setup.script.sentences { layout.lights(sentence) is not none }
  }
  // None of them lights the whole name on another day, whether it's new or was saved.
  claim every layout in @layouts { layout.keeps_name_for_the_day(@setup.script.sentences) }
  // Only the first can be an earlier run's, so only there can the name hide a greeting's word.
  claim every at in 1..@layouts.size {
    @layouts[at].greets_apart_from_name(@setup.script.sentences)
  }
  // Another clock's change isn't taken up, even once it has been warned of.
  claim every method except [save] { @known == old @known }
  // Trying other layouts leaves the favorite alone.
  claim every method except [save] {
    @favorite == old @favorite and (old @layouts).is_prefix_of(@layouts)
  }

// Starts on the favorite, unless it has a flaw with these phrases or another size is asked for.
pub fn App.new(take setup: Setup, size: Dimensions?, kept: Kept = Kept {}) -> App {
  // The entry that s expects to replace is the one that the favorite came from.
  claim if succeeds { result.known == kept.entry }

  // A favorite that can say the phrases, and keeps the name for the day, is shown as it is.
  claim if kept.favorite((old setup).script.name) returns some(favorite)
      and (every sentence in (old setup).script.sentences { favorite.lights(sentence) is not none })
      and favorite.keeps_name_for_the_day((old setup).script.sentences)
      and (size else favorite.size) == favorite.size {
    succeeds and result.layout() == favorite and result.is_on_favorite()
  }

  // A first layout that isn't the favorite is new, so the name hides no word of a greeting.
  claim if succeeds and result.favorite is not :at(_) {
    result.layouts[0].greets_apart_from_name(result.setup.script.sentences)
  }

  // A favorite that can't be shown isn't forgotten.
  claim if succeeds {
    (result.favorite is :absent) == (kept.entry is none and kept.problem is none)
  }

  // It's said to light the name early just if it would.
  claim if succeeds {
    (result.favorite == :set_aside(:lights_name))
      == (kept.favorite((old setup).script.name) returns some(favorite)
        and not favorite.keeps_name_for_the_day((old setup).script.sentences))
  }

  // A grid that was offered works, whatever the favorite is.
  claim if size is some(wanted) and (old setup).starts_with(wanted) { succeeds }
  claim if succeeds and size is some(wanted) { result.layout().size == wanted }
  claim if fails NoLayout(refusal) {
    refusal.size == (size else search.standard_size) and (old setup).is_good_advice(refusal)
  }

  favorite = kept.favorite(setup.script.name) catch problem {
    return App.with_new_layout(setup, size, kept.entry, :unreadable("{problem}"))
  }

  layout = favorite else return App.with_new_layout(setup, size, kept.entry, :absent)
  if flaw_in(layout, setup.script) is some(flaw) {
    return App.with_new_layout(setup, size, kept.entry, :set_aside(flaw))
  }

  var app = App { setup: Frozen.of(setup), layouts: [layout], favorite: :at(0), known: kept.entry }
  if size is some(wanted) and wanted != layout.size { app.show_new_layout(wanted) }
  app
}

// Starts a clock that has no favorite to show, and says why if there is one.
fn App.with_new_layout(
  take setup: Setup,
  size: Dimensions?,
  known: Entry?,
  favorite: Favorite,
) -> App {
  require favorite is not :at(_)

  notice: Notice = match favorite {
    :at(_) | :absent => :blank
    :set_aside(flaw) => :message("{flaw.reason}, so here's a new layout.")
    :unreadable(problem) => cant_read(problem)
  }

  layout = setup.lay_out(size else search.standard_size, first_seed)
  App {
    setup: Frozen.of(setup),
    layouts: [layout],
    next_seed: first_seed + 1,
    favorite,
    known,
    notice,
  }
}

fn cant_read(problem: Str) -> Notice { :message("Can't read your favorite: {problem}") }

pub fn App.layout(self) -> read Grid { @layouts[@shown] }

// If no new layout is found, the old one stays, and the next call tries another seed.
pub fn App.next_layout(edit self) {
  if @has_just_searched { return }

  @dismiss_notice()
  if @shown + 1 < @layouts.size {
    @shown += 1
  } else {
    @has_just_searched = true
    @show_new_layout(@layout().size) catch e { @notice = :message(@setup.explain(e)) }
  }
}

fn App.show_new_layout(edit self, size: Dimensions) {
  var layout = @lay_out_with_next_seed(size)

  // The favorite came from one of these seeds, in an earlier run.
  if @favorite is :at(at) and layout == @layouts[at] { layout = @lay_out_with_next_seed(size) }
  @layouts.push(layout)
  @shown = @layouts.size - 1
}

fn App.lay_out_with_next_seed(edit self, size: Dimensions) -> Grid {
  @next_seed += 1
  @setup.lay_out(size, @next_seed - 1)
}

pub fn App.previous_layout(edit self) {
  @dismiss_notice()
  if @shown > 0 { @shown -= 1 }
}

pub fn App.is_on_favorite(self) -> Bool { @favorite == :at(@shown) }

// Whether the caption says "not saved".
pub fn App.has_unsaved_details(self) -> Bool {
  @known is some(entry) and entry.has_other_date_or_phrases(@setup.child)
}

// Saves the layout on the screen. `write` has to refuse unless the file has the entry that it's
// told to expect, or already has what it would save.
pub fn App.save(edit self, write: fn(Grid, Child, Entry?) fails Trouble | ChangedElsewhere) {
  // Rule 11: it expects what this clock read or last saved, unless the user has seen a warning.
  claim before App.write_over(_, expected, _) {
    if old @notice is :warning(warning) {
      warning.is_seen() and expected == warning.entry
    } else {
      expected == old @known
    }
  }

  // The layout becomes the favorite just if it was written.
  claim @layouts == old @layouts
  claim if App.write_over returned _ {
    @favorite == :at(old @shown) and @known == Entry.of(@layout(), @setup.child)
  } else {
    @favorite == old @favorite and @known == old @known
  }

  expected = match @notice {
    :warning(warning) if not warning.is_seen() => return
    :warning(warning) => warning.entry
    :blank | :message(_) => @known
  }

  @write_over(expected, write) catch e {
    match e {
      ChangedElsewhere(change) => @notice.warn(@setup.child.name_on_one_line(), change.entry)
      Trouble(trouble) => @notice = :message("Not saved: {trouble}")
    }

    return
  }

  @favorite = :at(@shown)
  @known = Entry.of(@layout(), @setup.child)
  @notice = :message("Saved. The clock will start with this layout.")
}

// This is a function of its own because a claim can't ask about the calls of a parameter.
fn App.write_over(
  self,
  expected: Entry?,
  write: fn(Grid, Child, Entry?) fails Trouble | ChangedElsewhere,
) {
  write(@layout(), @setup.child, expected)
}

// If the notice is a warning, s has to warn again after this.
pub fn App.dismiss_notice(edit self) { @notice = :blank }

// Call this when the notice's timer is due.
pub fn App.advance_notice(edit self) { @notice.advance() }

pub fn App.show_favorite(edit self) {
  claim if @favorite is :at(_) { @is_on_favorite() }

  // Only someone who has nothing to lose is asked to save.
  claim (@notice.text() == no_favorite_yet) == (@favorite is :absent)

  if @favorite is :at(at) { @shown = at }
  @notice = match @favorite {
    :at(_) => :blank
    :absent => :message(no_favorite_yet)
    :set_aside(flaw) => :message("{flaw.reason}. Saving would replace it.")
    :unreadable(problem) => cant_read(problem)
  }
}

pub fn App.is_previewing(self) -> Bool { not @preview.is_empty() }

pub fn App.toggle_birthday_preview(edit self) { @toggle_preview(finale) }

pub fn App.toggle_tour(edit self) { @toggle_preview(tour + finale) }

fn App.toggle_preview(edit self, stops: [Remaining]) {
  @dismiss_notice()
  @preview = if @is_previewing() { [] } else { copy stops }
}

pub fn App.end_preview(edit self) { @preview.clear() }

pub fn App.advance_preview(edit self) {
  if @is_previewing() { _ = @preview.remove(0) }
}

pub fn App.today(self, now: Moment) -> Date { @setup.local.to_local(now).date }

pub fn App.next_birthday(self, now: Moment) -> Date {
  countdown.next_birthday(@setup.child.born, @today(now))
}

// What the clock says at one moment.
pub data Reading { left: Remaining, sentence: Sentence, places: List<Place> }

pub fn App.reading(self, now: Moment) -> Reading {
  // Rule 3: even in a preview, the only age that's said is the one for the caption's birthday.
  spec years = @next_birthday(now).year - @setup.child.born.year
  spec true_age = if 1 <= years <= 99 { some(countdown.Age(years)) } else { none }

  // Whatever the time, there's a sentence for it, and the grid on the screen lights that one.
  claim never panics except [countdown.end_of_calendar]
  claim @setup.script.may_say(result.left, true_age, result.sentence)
  claim not result.sentence.words.is_empty()
    and result.sentence.is_greeting == (result.left is :today)
  claim @layout().lights(result.sentence) == result.places

  // Until the birthday, some letter or digit of the name is dark.
  claim if result.left is not :today {
    column = @layout().name_start.column
    any row in 0..@layout().rows.size {
      grid.is_needed_in(@layout().name, @layout().rows[row][column])
        and not grid.is_lit(result.places, row, column)
    }
  }

  // Only a preview shows anything but the real time.
  claim if not @is_previewing() {
    result.left == countdown.remaining(@setup.child.born, @setup.local, now)
  }

  (left, turn) = if @preview.first() is some(stop) {
    (stop, @preview.size)
  } else {
    (countdown.remaining(@setup.child.born, @setup.local, now), now.seconds() / seconds_per_turn)
  }

  age = countdown.age_turned(@setup.child.born, @next_birthday(now))
  sentence = @setup.script.sentence(left, age, turn)
  places = @layout().lights(sentence) else panic("the script lists every sentence that it says")
  Reading { left, sentence, places }
}
