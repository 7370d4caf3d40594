// Keeps one favorite layout for each child, in a file under the user's home. The letters themselves
// are saved, and not a seed, so a favorite outlasts any change to the search.
import io
import json { Json }
import settings
import time { Date }
import ./grid { Grid, NameStart }
import ./words { Word }

data SavedGrid { rows: List<Text>, name_column: Size, name_row: Size }
data SavedFavorites { by_child: Map<Text, SavedGrid> = Map() }
SavedFavorites is Json { is_saved = true }

pub data Trouble { message: Text }

pub Trouble is Shown {
  fn text(self) -> Text { @message }
}

// The screen is frozen while a save waits for another clock's.
const longest_wait = 3s

fn folder() -> Path {
  settings.path("XDG_DATA_HOME/birthday-clock")
    else settings.path("HOME/.local/share/birthday-clock")
    else fail settings.invalid("HOME", "it isn't set")
}

fn file() -> Path { "{folder()}/favorites.json" }

// Cousins may share a name, and twins a birthday. The year is left out, as it is from the
// countdown.
fn child(name: Word, born: Date) -> Text {
  "{words.as_text(name)} {born.month.zero_pad(2)}-{born.day.zero_pad(2)}"
}

data DamagedGrid {}

fn SavedGrid.of(layout: Grid) -> SavedGrid {
  claim result.layout(layout.name) == layout

  SavedGrid {
    rows: layout.rows.map(row => words.as_text(row)),
    name_column: layout.name_start.column,
    name_row: layout.name_start.row,
  }
}

fn SavedGrid.layout(self, name: Word) -> Grid? {
  Grid.of(@rows.map(row => row.char_list()), name, NameStart {
    column: @name_column,
    row: @name_row,
  })
}

// `contents` is what the file holds, or none if there's no file yet.
fn decode(contents: [u8]?) -> SavedFavorites {
  json.decode_saved<SavedFavorites>(contents else return SavedFavorites {})
}

fn favorite_in(contents: [u8]?, name: Word, born: Date) -> Grid? {
  favorites = decode(contents)
  saved = try favorites.by_child.get(child(name, born))
  saved.layout(name) else fail DamagedGrid {}
}

// Returns what the file holds after a save.
fn with_favorite(contents: [u8]?, layout: Grid, born: Date) -> List<u8> {
  // It's refused just if the file can't be read.
  claim succeeds == (decode(contents) succeeds)

  var favorites = decode(contents)
  favorites.by_child[child(layout.name, born)] = SavedGrid.of(layout)
  json.pretty(json.encode(favorites)).into_bytes()
}

// Rule 6, of the file's bytes: a favorite is read back just as it was saved.
pub proof fn comes_back_as_it_was(contents: [u8]?, layout: Grid, born: Date) {
  claim if with_favorite(contents, layout, born) returns saved {
    favorite_in(saved, layout.name, born) == layout
  }
}

// Saving one child's favorite leaves every other child's as it was.
pub proof fn others_are_kept(contents: [u8]?, layout: Grid, born: Date, name: Word, date: Date) {
  require name != layout.name or date.month != born.month or date.day != born.day

  // No two children share a key.
  claim child(name, date) != child(layout.name, born)
  claim if with_favorite(contents, layout, born) returns saved {
    if favorite_in(contents, name, date) returns had { favorite_in(saved, name, date) == had }
  }
}

fn damaged_file(problem: json.Error) -> Trouble {
  path = file() catch e { return Trouble { message: "{e}" } }
  Trouble { message: "{path.display()} is damaged: {problem}" }
}

fn read_file() -> List<u8>? {
  io.read(file()) catch io.Error { reason: :missing, .. } { return none }
}

// Returns none if this child has no favorite.
pub fn load(name: Word, born: Date) -> Grid? fails Trouble {
  claim if succeeds {
    any read_file returned contents { result == favorite_in(contents, name, born) }
  }

  favorite_in(read_file(), name, born) catch e {
    fail match e {
      json.Error(problem) => damaged_file(problem)
      DamagedGrid(_) => Trouble { message: "the saved grid is damaged" }
      else => Trouble { message: "{e}" }
    }
  }
}

// Replaces this child's favorite. A file that can't be read is left alone, as it may hold others'.
pub fn save(layout: Grid, born: Date) fails Trouble {
  // The file is only written by an update, which takes turns with other clocks'.
  claim never uses files except [io.make_private_folders, io.update]
  claim if succeeds { io.update returned _ }

  {
    io.make_private_folders(folder())
    io.update(file(), wait: longest_wait, contents => {
      claim if succeeds { result == with_favorite(contents, layout, born) }

      with_favorite(contents, layout, born)
    })
  } catch e {
    fail match e {
      json.Error(problem) => damaged_file(problem)
      else => Trouble { message: "{e}" }
    }
  }
}
