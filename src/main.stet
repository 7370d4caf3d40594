// birthday-clock [NAME DATE [PHRASE...]]
// birthday-clock --list
// birthday-clock --forget NAME DATE
//
// Reads the command line, lays out the grid, and shows the clock until the user quits.
import cli
import io
import screen_io { ScreenIo }
import system
import terminal
import time { Date }
import zone
import extra/term_ui as ui
import ./app { App, NoLayout, Setup }
import ./child { Child, LeftOut }
import ./failure { Mistake, Trouble }
import ./family { Family }
import ./favorites { Kept, SavedFavorites }
import ./grid { Dimensions }
import ./phrase
import ./view

// Nothing but saving or forgetting a child changes a file.
claim never uses files except [files.read, favorites.save, favorites.forget]

// Counts down to a birthday in a grid of letters, with the child's name running down it. With no
// arguments, it shows whichever saved child's birthday is next.
data Options {
  name: Text?,  // the child's name
  born: Date?,  // the birthday, such as 2019-03-14
  phrases: List<Text>,  // what to say, such as "only {days} sleep(s) to go" or "today: hooray"
  phrase_files: List<cli.File>,  // read phrases from this file, one on each line
  size: Dimensions?,  // the grid's columns and rows, which are usually 19x15
  list: Bool,  // print the family, with the next birthday first
  forget: Bool,  // remove the child with this NAME and DATE, and the favorite
}

Options is cli.Cli {
  name as "NAME"
  born as "DATE"
  phrases as "PHRASE"
  phrase_files as "--phrases FILE"
  size as "--grid SIZE"
}

// A child's phrases may be given on the command line, in files or both.
fn Options.gives_phrases(self) -> Bool { not @phrases.is_empty() or not @phrase_files.is_empty() }

type Command =
  | family_clock
  | own_clock(name: Text, born: Date)
  | list
  | forget(name: Text, born: Date)

fn Options.command(self) -> Command fails Mistake {
  has_extras = @gives_phrases() or @size is not none
  if @list {
    if @name is not none or @forget or has_extras {
      fail Mistake { message: "--list takes nothing else" }
    }

    return :list
  }

  if @name is none and not @forget {
    if has_extras {
      fail Mistake { message: "--grid and --phrases need a child's name and date" }
    }

    return :family_clock
  }

  (some(name), some(born)) = (@name, @born)
    else fail Mistake { message: "give a child's name and date, such as Olivia 2019-03-14" }

  if not @forget { return :own_clock(name, born) }
  if has_extras {
    fail Mistake { message: "--forget takes only a name and a date" }
  }

  :forget(name, born)
}

// How long the program has to finish after a signal such as SIGTERM.
const time_to_stop = 5s

fn read_phrases(options: Options) -> List<Text> {
  var lines = copy options.phrases
  for file in options.phrase_files {
    text = io.read_text(file.path()) catch e { fail Mistake { message: "can't read {e}" } }
    lines.append(phrase.all_in_file(text))
  }

  lines
}

fn local_zone() -> zone.Zone fails Mistake {
  zone.local(system.time_zone()) catch e { fail Mistake { message: "{e}" } }
}

// Nothing that was saved stops the clock, even if it can't be read or used.
fn read_setup(name: Str, born: Date, options: Options) -> (Setup, Kept) {
  typed = Child.new(name, born, read_phrases(options))
  local = local_zone()
  var setup = Setup.new(typed, local)
  var kept = favorites.load().kept_for(typed) catch e { Kept { problem: "{e}" } }
  if not options.gives_phrases() and kept.entry?.phrases() is some(phrases) {
    setup = Setup.new(Child.new(name, born, phrases), local) catch e {
      kept.problem = "{e}"
      setup
    }
  }

  (setup, kept)
}

// Takes over the terminal, runs the view until it ends, and then puts the terminal back.
fn run_on_screen(edit family: Family) -> ui.Ending {
  (ending, received) = terminal.full_screen(time_to_stop, screen => with ScreenIo = screen.io() {
    options = ui.Options { uses_mouse: false }
    ui.run(edit family, options, (edit draft, edit provider) => with ui.View = edit provider {
      view.show(
        edit draft,
        Clock.now(),
        (layout, child, expected) => favorites.save(layout, child, expected),
      )
    })
  })

  // If a signal stopped the program, it exits by that signal once main has returned.
  if received is some(signal) { Signals.exit_with_signal(signal) }
  ending
}

table Exit    | code: u8 {
  done        | 0
  trouble     | 1
  mistake     | 2    // as std/cli reports one
  interrupted | 130  // as a shell reports Ctrl-C
}

fn run_clock(take family: Family) -> Exit fails Trouble {
  ending = run_on_screen(edit family) catch e {
    fail Trouble { message: "can't use the terminal: {e}" }
  }

  match ending {
    :quit => :done
    :interrupted => :interrupted
  }
}

fn run_own_clock(name: Str, born: Date, options: Options) -> Exit {
  (setup, kept) = read_setup(name, born, options)
  run_clock(Family.new([App.new(setup, options.size, kept)], Clock.now()))
}

// What the family clock and --list both start from.
data Household {
  local: zone.Zone,
  saved: SavedFavorites,
  children: List<Child>,
  left_out: List<LeftOut>,
}

fn read_household() -> Household fails Mistake | Trouble {
  local = local_zone()
  saved = favorites.load()
  (children, left_out) = saved.family()
  Household { local, saved, children, left_out }
}

const no_family = "there's no family yet. To add a child, start with their name and date, such as "
  + "Olivia 2019-03-14, and press s"

fn family_app(child: Child, local: zone.Zone, kept: Kept) -> App fails Mistake | Trouble {
  setup = Setup { ..Setup.new(child, local), is_in_family_clock: true }
  App.new(setup, none, kept) catch e { fail Trouble { message: setup.explain(e) } }
}

fn run_family_clock() -> Exit {
  var Household { local, saved, children, left_out } = read_household()
  if children.is_empty() and left_out.is_empty() { fail Mistake { message: no_family } }

  apps = children.filter_map(
    child => some(family_app(child, local, saved.kept_for(child))) catch e {
      left_out.push(LeftOut { name: child.name_on_one_line(), reason: "{e}" })
      none
    }
  )

  notice = left_out.map(child => "{child}").join(" ")
  if apps.is_empty() { fail Trouble { message: notice } }
  run_clock(Family.new(apps, Clock.now(), notice))
}

fn list_family() -> Exit {
  household = read_household()
  today = household.local.to_local(Clock.now()).date
  for child in household.children.sorted_by(child => child.rank(today)) {
    Console.print(child.listing(today))
  }

  for child in household.left_out { print_problem("{child}") }
  :done
}

fn forget_child(name: Str, born: Date) -> Exit {
  child = Child.new(name, born)
  if not favorites.forget(child) {
    message = "nothing is saved for {child.name_on_one_line()} with the day and month of {born}"
    fail Mistake { message }
  }

  Console.print("Forgot {child.name_on_one_line()}.")
  :done
}

fn run(options: Options) -> Exit fails Mistake | Trouble | NoLayout {
  match options.command() {
    :family_clock => run_family_clock()
    :own_clock(name, born) => run_own_clock(name, born, options)
    :list => list_family()
    :forget(name, born) => forget_child(name, born)
  }
}

// Prints one line on standard error.
fn print_problem(message: Str) { Log.line("birthday-clock: {system.unquoted_line(message)}") }

fn main() -> u8 {
  options = cli.read<Options>("birthday-clock") catch e { return cli.report(e) }
  exit = run(options) catch failure {
    print_problem("{failure}")
    match failure {
      Mistake(_) => Exit.mistake
      Trouble(_) | NoLayout(_) => Exit.trouble
    }
  }

  exit.code
}
