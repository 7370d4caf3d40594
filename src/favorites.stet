// Keeps each child with one favorite layout, in a file under the user's home. The letters
// themselves are saved, and not a seed, so a favorite outlasts any change to the search.
import io
import json { Json }
import settings
import time { Date }
import ./child { Child, LeftOut }
import ./failure { Mistake, Trouble }
import ./grid { Grid, NameStart }
import ./phrase
import ./words { Word }

// The date is kept as text, so that a damaged one doesn't make the whole file unreadable.
data SavedChild { name: Text, born: Text, phrases: List<Text> }

// All that's kept for one child: their favorite layout, and what their clock was started with. An
// older entry has only the layout, and its child isn't in the family.
pub type Entry { rows: List<Text>, name_column: Size, name_row: Size, child: SavedChild? = none }
Entry is Json

pub type SavedFavorites { by_child: Map<Text, Entry> = Map() }
SavedFavorites is Json { is_saved = true }

// What a clock finds for its child when it starts. If there's a `problem`, the favorite isn't used,
// but the entry is still the one that s expects to replace.
pub data Kept { entry: Entry? = none, problem: Text? = none }

// A save was refused, since the child's entry is now this one, or is gone.
pub data ChangedElsewhere { entry: Entry? }

// The screen is frozen while a save waits for another clock's.
const longest_wait = 3s

fn folder() -> Path {
  settings.path("XDG_DATA_HOME/birthday-clock")
    else settings.path("HOME/.local/share/birthday-clock")
    else fail settings.invalid("HOME", "it isn't set")
}

fn file() -> Path { "{folder()}/favorites.json" }

// Cousins may share a name, and twins a birthday. The year is left out, as it is from the
// countdown.
fn key(name: Word, born: Date) -> Text {
  "{words.as_text(name)} {born.month.zero_pad(2)}-{born.day.zero_pad(2)}"
}

// What saving this layout and child keeps.
pub fn Entry.of(layout: Grid, child: Child) -> Entry {
  claim result.layout(layout.name) == layout

  Entry {
    rows: layout.rows.map(row => words.as_text(row)),
    name_column: layout.name_start.column,
    name_row: layout.name_start.row,
    child: SavedChild { name: child.name, born: child.born.text(), phrases: child.phrases },
  }
}

// Returns none if the child isn't in the family.
pub fn Entry.phrases(self) -> List<Text>? { @child?.phrases }

// Whether the child is remembered, but with another date of birth or other phrases.
pub fn Entry.has_other_date_or_phrases(self, child: Child) -> Bool {
  saved = @child else return false
  Date.parse(saved.born) != child.born or not phrase.are_same(saved.phrases, child.phrases)
}

// Returns none if the rows aren't a grid with this name in its place.
fn Entry.layout(self, name: Word) -> Grid? {
  Grid.of(@rows.map(row => row.char_list()), name, NameStart {
    column: @name_column,
    row: @name_row,
  })
}

// Returns none if nothing is saved for the child who has this name.
pub fn Kept.favorite(self, name: Word) -> Grid? fails Trouble {
  claim (succeeds and result is none) == (@entry is none and @problem is none)
  claim if succeeds and result is some(layout) { layout.name == name }

  if @problem is some(message) { fail Trouble { message } }
  (try @entry).layout(name) else fail Trouble { message: "the saved grid is damaged" }
}

// `contents` is what the file holds, or none if there's no file yet.
fn decode(contents: [u8]?) -> SavedFavorites {
  json.decode_saved<SavedFavorites>(contents else return SavedFavorites {})
}

fn encode(favorites: SavedFavorites) -> List<u8> {
  json.pretty(json.encode(favorites)).into_bytes()
}

pub fn SavedFavorites.entry_of(self, child: Child) -> Entry? {
  @by_child.get(key(child.capitals, child.born))
}

pub fn SavedFavorites.kept_for(self, child: Child) -> Kept { Kept { entry: @entry_of(child) } }

fn SavedChild.read(self, saved_key: Str) -> Child fails Mistake {
  born = Date.parse(@born) else fail Mistake { message: "can't use the date \"{@born}\"" }
  child = Child.new(@name, born, @phrases)

  // Otherwise s could write this child over another, and --forget wouldn't find them.
  if key(child.capitals, born) != saved_key {
    fail Mistake { message: "the name and date don't match the favorite's, {saved_key}" }
  }

  child
}

// Returns the remembered children, apart from those whose name or date can't be used.
pub fn SavedFavorites.family(self) -> (List<Child>, List<LeftOut>) {
  var children = List<Child>(), left_out = List<LeftOut>()
  for saved_key, entry in @by_child {
    saved = entry.child else continue
    child = saved.read(saved_key) catch e {
      name = if saved.name.is_blank() { saved_key } else { saved.name }
      left_out.push(LeftOut { name, reason: e.message })
      continue
    }

    children.push(child)
  }

  (children, left_out)
}

// Returns what the file holds after a save.
fn with_favorite(contents: [u8]?, layout: Grid, child: Child, expected: Entry?) -> List<u8> {
  // It's refused just if the file can't be read, or has something else for this child.
  claim succeeds
    == (decode(contents) returns had
      and (had.entry_of(child) == expected or had.entry_of(child) == Entry.of(layout, child)))
  claim if fails ChangedElsewhere(change) { change.entry == decode(contents).entry_of(child) }

  var favorites = decode(contents)
  (entry, own) = (favorites.entry_of(child), Entry.of(layout, child))
  if entry != expected and entry != own { fail ChangedElsewhere { entry } }
  favorites.by_child[key(child.capitals, child.born)] = own
  encode(favorites)
}

data NoSuchChild {}

// Returns what the file holds once this child is forgotten.
fn without_child(contents: [u8]?, child: Child) -> List<u8> {
  // It's refused just if the file can't be read, or has nothing for this child.
  claim succeeds
    == (decode(contents) returns had and had.by_child.has(key(child.capitals, child.born)))

  var favorites = decode(contents)
  forgotten = key(child.capitals, child.born)
  if not favorites.by_child.has(forgotten) { fail NoSuchChild {} }
  favorites.by_child.retain((saved_key, _) => saved_key != forgotten)
  encode(favorites)
}

// Rule 6, of the file's bytes: a favorite is read back just as it was saved, with its phrases.
pub proof fn comes_back_as_it_was(contents: [u8]?, layout: Grid, child: Child, expected: Entry?) {
  require layout.name == child.capitals

  claim if with_favorite(contents, layout, child, expected) returns saved {
    kept = decode(saved).kept_for(child)
    kept.favorite(child.capitals) == layout and kept.entry?.phrases() == child.phrases
  }
}

// The child is read back with the name as typed and the full date.
pub proof fn is_remembered(
  contents: [u8]?,
  layout: Grid,
  name: Str,
  born: Date,
  phrases: List<Text>,
  expected: Entry?,
) {
  claim if Child.new(name, born, phrases) returns child
      and with_favorite(contents, layout, child, expected) returns saved {
    decode(saved).by_child.get(key(child.capitals, born))?.child is some(kept)
      and kept.name == name
      and Date.parse(kept.born) == born
      and kept.phrases == phrases
  }
}

spec fn are_different(one: Child, other: Child) -> Bool {
  one.capitals != other.capitals
    or one.born.month != other.born.month
    or one.born.day != other.born.day
}

pub proof fn no_key_is_shared(one: Child, other: Child) {
  claim (key(one.capitals, one.born) != key(other.capitals, other.born))
    == are_different(one, other)
}

// Rule 11, of the file's bytes: a save loses nothing but the entry that it expected. It leaves the
// one that this clock will expect next, so a clock is never warned of its own save.
pub proof fn replaces_only_what_was_expected(
  contents: [u8]?,
  layout: Grid,
  child: Child,
  expected: Entry?,
) {
  claim if with_favorite(contents, layout, child, expected) returns saved {
    (before, after) = (decode(contents).entry_of(child), decode(saved).entry_of(child))
    (before == expected or before == after) and after == Entry.of(layout, child)
  }
}

// Rule 6: saving one child leaves all that's kept under any other key as it was, even if it's
// damaged.
pub proof fn others_are_kept(
  contents: [u8]?,
  layout: Grid,
  child: Child,
  expected: Entry?,
  other: Text,
) {
  require other != key(child.capitals, child.born)

  claim if with_favorite(contents, layout, child, expected) returns saved {
    decode(saved).by_child.get(other) == decode(contents).by_child.get(other)
  }
}

// Forgetting a child removes all of theirs, and nothing else.
pub proof fn only_one_is_forgotten(contents: [u8]?, child: Child, other: Text) {
  require other != key(child.capitals, child.born)

  claim if without_child(contents, child) returns saved {
    not decode(saved).by_child.has(key(child.capitals, child.born))
      and decode(saved).by_child.get(other) == decode(contents).by_child.get(other)
  }
}

// Runs `work`, and fails with Trouble if the file can't be found, reached or understood. Any other
// failure is passed on.
fn with_trouble<T, E>(work: fn() -> T fails json.Error | io.Error | settings.Invalid | E) -> T
    fails Trouble | E {
  work() catch e {
    match e {
      json.Error(problem) => fail damaged_file(problem)
      io.Error(problem) => fail Trouble { message: "{problem}" }
      settings.Invalid(problem) => fail Trouble { message: "{problem}" }
      else => fail e
    }
  }
}

fn damaged_file(problem: json.Error) -> Trouble {
  path = file() catch e { return Trouble { message: "{e}" } }
  Trouble { message: "{path.display()} is damaged: {problem}" }
}

fn read_file() -> List<u8>? {
  io.read(file()) catch io.Error { reason: :missing, .. } { return none }
}

pub fn load() -> SavedFavorites fails Trouble {
  claim if succeeds {
    any read_file returned contents { result == decode(contents) }
  }

  with_trouble(() => decode(read_file()))
}

// Replaces all that's kept for this child, if that's the `expected` entry or is the same already. A
// file that can't be read is left alone, as it may hold others'.
pub fn save(layout: Grid, child: Child, expected: Entry?) fails Trouble | ChangedElsewhere {
  require layout.name == child.capitals

  // The file is only written by an update, which takes turns with other clocks'.
  claim never uses files except [io.make_private_folders, io.update]
  claim if succeeds { io.update returned _ }

  with_trouble(() => {
    io.make_private_folders(folder())
    io.update(file(), wait: longest_wait, contents => {
      claim if succeeds { result == with_favorite(contents, layout, child, expected) }

      with_favorite(contents, layout, child, expected)
    })
  })
}

// Removes this child and the favorite, even an older or a damaged one. Returns false if there's
// none.
pub fn forget(child: Child) -> Bool fails Trouble {
  claim never uses files except [io.update]
  claim if succeeds and result { io.update returned _ }

  with_trouble(() => {
    io.update(file(), wait: longest_wait, contents => {
      claim if succeeds { result == without_child(contents, child) }

      without_child(contents, child)
    }) catch NoSuchChild(_) | io.Error { reason: :missing, .. } {
      // The folder is missing until the first save.
      return false
    }

    true
  })
}
