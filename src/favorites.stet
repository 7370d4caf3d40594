// Keeps one favorite layout for each child, in a file under the user's home. The letters themselves
// are saved, and not a seed, so a favorite outlasts any change to the search.
import io
import json { Json }
import settings
import time { Date }
import ./grid { Grid, NameStart }
import ./words { Word }

data SavedGrid { rows: List<Text>, name_column: Size, name_row: Size }
data SavedFavorites { by_child: Map<Text, SavedGrid> = Map() }
SavedFavorites is Json { is_saved = true }

pub data Trouble { message: Text }

pub Trouble is Shown {
  fn text(self) -> Text { @message }
}

// The screen is frozen while a save waits for another clock's.
const longest_wait = 3s

fn folder() -> Path {
  settings.path("XDG_DATA_HOME/birthday-clock")
    else settings.path("HOME/.local/share/birthday-clock")
    else fail settings.invalid("HOME", "it isn't set")
}

fn file() -> Path { "{folder()}/favorites.json" }

// Cousins may share a name, and twins a birthday. The year is left out, as it is from the
// countdown.
fn child(name: Word, born: Date) -> Text {
  "{words.as_text(name)} {born.month.zero_pad(2)}-{born.day.zero_pad(2)}"
}

fn decode(contents: [u8]) -> SavedFavorites {
  json.decode_saved<SavedFavorites>(contents) catch e {
    fail Trouble { message: "{file().display()} is damaged: {e}" }
  }
}

fn read_saved() -> SavedFavorites {
  contents = io.read(file()) catch io.Error { reason: :missing, .. } { return SavedFavorites {} }
  decode(contents)
}

// Returns none if this child has no favorite.
pub fn load(name: Word, born: Date) -> Grid? fails Trouble {
  favorites = read_saved() catch e { fail Trouble { message: "{e}" } }
  saved = try favorites.by_child.get(child(name, born))
  start = NameStart { column: saved.name_column, row: saved.name_row }
  Grid.of(saved.rows.map(row => row.char_list()), name, start)
    else fail Trouble { message: "the saved grid is damaged" }
}

// Replaces this child's favorite. A file that can't be read is left alone, as it may hold others'.
pub fn save(layout: Grid, born: Date) fails Trouble {
  write_saved(child(layout.name, born), SavedGrid {
    rows: layout.rows.map(row => words.as_text(row)),
    name_column: layout.name_start.column,
    name_row: layout.name_start.row,
  }) catch e {
    fail Trouble { message: "{e}" }
  }
}

fn write_saved(key: Str, saved: SavedGrid) {
  io.make_private_folders(folder())
  io.update(file(), wait: longest_wait, contents => {
    var favorites = if contents is some(bytes) { decode(bytes) } else { SavedFavorites {} }
    favorites.by_child[key] = saved
    json.pretty(json.encode(favorites)).into_bytes()
  })
}
