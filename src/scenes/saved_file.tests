// Reads and writes the file of favorites in a scene. It describes the format for itself, so that
// the tests notice if favorites.stet changes it.
import json { Json }
import server/scenarios { read_file, write_file }

pub const favorites_file = "/home/.local/share/birthday-clock/favorites.json"

pub data StoredChild { name: Text, born: Text, phrases: List<Text> }

// The file has a space for each ornament. Here it's a ·, as it is on the screen.
pub data Stored { rows: List<Text>, name_column: Int, name_row: Int, child: StoredChild? = none }

fn Stored.with_ornament(self, from: Str, to: Str) -> Stored {
  Stored { ..self, rows: @rows.map(row => row.replace(from, to)) }
}

data StoredFile { by_child: Map<Text, Stored> }
StoredFile is Json

// Each key is a name in capitals, with a month and a day, as in "OLIVIA 03-14".
pub fn write_favorites(entries: [(Str, Stored)]) {
  by_child = Map.of(entries, ((key, stored)) => (Text(key), stored.with_ornament("·", " ")))
  write_file(favorites_file, json.encode(StoredFile { by_child }))
}

// It's empty if there's no file.
pub fn read_favorites() -> Map<Text, Stored> {
  file = json.decode_strict<StoredFile>(read_file(favorites_file) else return Map())
  Map.of_pairs(file.by_child.map((key, stored) => (key, stored.with_ornament(" ", "·"))))
}

pub fn stored_child(key: Str) -> StoredChild {
  read_favorites().get(key)?.child else panic("{key} isn't in the family")
}

// Changes the file's text, as someone with an editor might.
pub fn edit_favorites(from: Str, to: Str) {
  text = read_file(favorites_file) else panic("nothing was saved")
  expect text.contains(from)
  write_file(favorites_file, text.replace(from, to))
}
