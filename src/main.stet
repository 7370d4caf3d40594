// birthday-clock NAME DATE [PHRASE...]
//
// Reads the command line, lays out the grid, and shows the clock until the user quits.
import cli
import io
import screen_io { ScreenIo }
import system
import terminal
import time { Date }
import unicode
import zone
import extra/term_ui as ui
import ./app { App, Saved, Setup }
import ./child { Child, Mistake }
import ./favorites { SavedFavorites }
import ./grid { Dimensions }
import ./view

// Nothing but saving a favorite changes a file.
claim never uses files except [files.read, favorites.save]

// Counts down to a birthday in a grid of letters, with the child's name running down it.
data Options {
  name: Text,              // the child's name
  born: Date,              // the birthday, such as 2019-03-14
  phrases: List<Text>,     // what to say, such as "only {days} sleep(s) to go" or "today: hooray"
  phrase_file: cli.File?,  // read phrases from this file, one on each line
  size: Dimensions?,       // the grid's columns and rows, which are usually 19x15
}

Options is cli.Cli {
  name as "NAME"
  born as "DATE"
  phrases as "PHRASE"
  phrase_file as "--phrases FILE"
  size as "--grid SIZE"
}

// How long the program has to finish after a signal such as SIGTERM.
const time_to_stop = 5s

fn read_phrases(options: Options) -> List<Text> {
  var lines = copy options.phrases
  if options.phrase_file is some(file) {
    text = io.read_text(file.path()) catch e { fail Mistake { message: "can't read {e}" } }
    for line in text.trim_prefix("\u{feff}").lines() {
      trimmed = unicode.trim(line)
      if not trimmed.is_empty() and not trimmed.starts_with("#") { lines.push(trimmed) }
    }
  }

  lines
}

fn favorite_of(child: Child, kept: SavedFavorites) -> Saved {
  favorite = kept.layout_of(child) catch e { return :unreadable("{e}") }
  :found(favorite else return :nothing)
}

// Nothing that was saved stops the clock, even if it can't be read or used.
fn read_setup(options: Options) -> (Setup, Saved) {
  typed = Child.new(options.name, options.born, read_phrases(options))
  local = zone.local(system.time_zone()) catch e { fail Mistake { message: "{e}" } }
  as_typed = Setup.new(typed, local)
  kept = favorites.load() catch e { return (as_typed, :unreadable("{e}")) }

  gives_phrases = not options.phrases.is_empty() or options.phrase_file is not none
  if not gives_phrases and kept.phrases_of(typed) is some(phrases) {
    remembered = Setup.new(Child.new(typed.name, typed.born, phrases), local) catch e {
      return (as_typed, :unreadable("{e}"))
    }

    return (remembered, favorite_of(typed, kept))
  }

  (as_typed, favorite_of(typed, kept))
}

// Takes over the terminal, runs the view until it ends, and then puts the terminal back.
fn run_on_screen(edit app: App) -> ui.Ending {
  (ending, received) = terminal.full_screen(time_to_stop, screen => with ScreenIo = screen.io() {
    options = ui.Options { uses_mouse: false }
    ui.run(edit app, options, (edit draft, edit provider) => with ui.View = edit provider {
      view.show(edit draft, Clock.now(), (layout, child) => favorites.save(layout, child))
    })
  })

  // If a signal stopped the program, it exits by that signal once main has returned.
  if received is some(signal) { Signals.exit_with_signal(signal) }
  ending
}

fn report(exit_code: u8, message: Str) -> u8 {
  io.report(exit_code, "birthday-clock: {system.unquoted_line(message)}")
}

fn main() -> u8 {
  options = cli.read<Options>("birthday-clock") catch e { return cli.report(e) }
  (setup, saved) = read_setup(options) catch mistake { return report(2, mistake.message) }
  var app = App.new(setup, options.size, saved) catch e { return report(1, "{e}") }

  ending = run_on_screen(edit app) catch e { return report(1, "can't use the terminal: {e}") }
  match ending {
    :quit => 0
    :interrupted => 130  // as a shell reports Ctrl-C
  }
}
