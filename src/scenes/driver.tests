// Runs the program in a scene, types into it, and reads its screen.
import tasks
import extra/tui
import server/scenarios { HostProcess, becomes_true, move_clock, run_command, start_command }
import ../helpers { cells_on, lit_name, lit_words, lit_words_apart_from_name, moment }
import ../words

// Times are in UTC, as in "2027-01-07T12:00:00".
pub fn set_time(time: Str) { move_clock(moment("{time}Z") - Clock.now()) }

pub fn sleep_until(time: Str) { _ = tasks.sleep(moment("{time}Z") - Clock.now()) }

// Starts a clock in a window of 80x24, and waits until it's drawn.
pub fn start(arguments: Str) -> HostProcess {
  clock = start_command("HOME=/home {arguments}", has_terminal: true)
  wait_for(clock, "quit")
  clock
}

pub fn quit(clock: HostProcess) {
  clock.type_text("q")
  expect clock.wait_for_exit(5s) == 0
}

// Presses s, and expects it to save.
pub fn save(clock: HostProcess) {
  clock.type_text("s")
  wait_for(clock, "Saved")
}

// Starts a child's clock, saves it and quits. Returns the grid that was saved.
pub fn remember(arguments: Str) -> List<Text> {
  clock = start(arguments)
  save(clock)
  saved = letters_on(clock)
  quit(clock)
  saved
}

// Returns what the program says when it refuses to start.
pub fn refusal(arguments: Str, exit_code: Int) -> Text {
  outcome = run_command(arguments)
  expect outcome.exit_code == exit_code and outcome.stdout == ""
  outcome.stderr.trim().trim_prefix("birthday-clock: ")
}

// Returns the lines that --list prints.
pub fn listed(environment: Str = "") -> List<Text> {
  outcome = run_command("HOME=/home {environment} --list")
  expect outcome.exit_code == 0 and outcome.stderr == ""
  outcome.stdout.lines().map(line => Text(line))
}

pub fn screen(clock: HostProcess) -> tui.Frame {
  var pane = tui.Pane.new(80, 24, 0)
  _ = pane.push(clock.terminal_output().bytes)
  pane.frame(0)
}

// Whether the text is on the screen now, even if it wraps.
pub fn shows(clock: HostProcess, text: Str) -> Bool {
  screen(clock).text().lines().map(line => line.trim()).join(" ").contains(text)
}

pub fn wait_for(clock: HostProcess, text: Str) { expect becomes_true(5s, () => shows(clock, text)) }

// Returns the grid's rows, lit or not. The ornament is ·, or ✦ on the birthday.
pub fn letters_on(clock: HostProcess) -> List<Text> {
  cells_on(screen(clock)).map(row => words.as_text(row.map(cell => cell.letter)))
}

// Returns none while a message has the caption's place.
pub fn caption(clock: HostProcess) -> Text? {
  text = screen(clock).text()
  (try text.lines().first_where(line => line.contains("'s big day is "))).trim()
}

// Returns the caption from "Layout" on, once any message has gone.
pub fn caption_end(clock: HostProcess) -> Text {
  if caption(clock) is none { _ = tasks.sleep(16s) }
  whole = caption(clock) else panic("there's no caption")
  whole.cut_text(" · ").1 else panic("the caption names no layout")
}

// Waits for this child's caption, and expects their grid above it.
pub fn expect_child(clock: HostProcess, name: Str, rows: [Text]) {
  wait_for(clock, "{name}'s big day is ")
  expect letters_on(clock) == rows
}

pub fn expect_greeting(clock: HostProcess, greeting: Str, name: Str) {
  expect lit_words_apart_from_name(screen(clock)) == greeting and lit_name(screen(clock)) == name
}

// Sets the time to noon on 7 January 2027, and expects a clock that starts then to say this.
pub fn expect_on_7_january(arguments: Str, said: Str) {
  set_time("2027-01-07T12:00:00")
  clock = start(arguments)
  expect lit_words(screen(clock)) == said
  quit(clock)
}
