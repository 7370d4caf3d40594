// What the screen shows, and what each key does.
import zone
import extra/term_ui as ui
import extra/tui { Style }
import ./app { App, Reading }
import ./child { Child }
import ./face { Face }
import ./failure { Trouble }
import ./family { Family }
import ./favorites { ChangedElsewhere, Entry }
import ./grid { Grid }
import ./notice
import ./words

const beat = 500ms
const preview_step = 2s
const rest_after_search = 50ms

// This never wraps, as the library's help would, so the size that a small window is told to be is
// right.
const key_help = "←→ layouts · s save · f favorite · b birthday · t tour · q quit"
const family_key_help = "↑↓ children · " + key_help

// The rows below the face: the caption and the keys.
const footer_rows = 2

pub fn show(
  edit family: Family,
  now: Moment,
  save: fn(Grid, Child, Entry?) fails Trouble | ChangedElsewhere,
) {
  claim before App.reading(_, moment) { moment == now }

  if ui.every("beat", beat) { family.keep_time(now) }

  if family.notice.is_empty() {
    // Each child's timers start afresh.
    ui.component("{family.on_screen}", () => run_timers(edit family.current()))
  } else if ui.after("left out", notice.time_on_screen) {
    family.notice.clear()
  }

  draw(family, now)

  if family.current().setup.is_in_family_clock {
    if is_pressed(edit family, :down, now) { family.go(:next, now) }
    if is_pressed(edit family, :up, now) { family.go(:previous, now) }
  }

  if is_pressed(edit family, :left, now) { family.current().previous_layout() }
  if is_pressed(edit family, :right, now) or is_pressed(edit family, :char(' '), now) {
    family.current().next_layout()
  }

  if is_pressed(edit family, :char('s'), now) { family.current().save(save) }
  if is_pressed(edit family, :char('f'), now) { family.current().show_favorite() }
  if is_pressed(edit family, :char('b'), now) { family.current().toggle_birthday_preview() }
  if is_pressed(edit family, :char('t'), now) { family.current().toggle_tour() }
  if ui.is_pressed(:char('q')) { ui.quit() }
}

// Any key that the clock knows holds the child on the screen.
fn is_pressed(edit family: Family, key: tui.Key, now: Moment) -> Bool {
  if not ui.is_pressed(key) { return false }
  family.hold(now)
  true
}

fn run_timers(edit app: App) {
  if app.is_previewing() and ui.every("preview", preview_step) { app.advance_preview() }
  if app.has_just_searched and ui.after("rest", rest_after_search) { app.has_just_searched = false }
  if app.notice.timer() is some(timer) and ui.every(timer.name, timer.period) {
    app.advance_notice()
  }
}

fn draw(family: Family, now: Moment) {
  // Rule 9: the face and the caption are one child's.
  claim before clock(app) { identical(app, family.shown(now)) }
  claim before footer(app) { identical(app, family.shown(now)) }

  app = family.shown(now)
  ui.with_size((columns, rows) => {
    ui.with_size((_, free_rows) => clock(app, now, columns, rows, free_rows))
    footer(
      app,
      if family.notice.is_empty() { app.notice.text() } else { family.notice },
      now,
      columns,
      rows,
    )
  })
}

// `columns` and `rows` are the window's, and `free_rows` are those that the footer leaves.
fn clock(app: App, now: Moment, columns: Size, rows: Size, free_rows: Size) {
  // The face is given this moment's cells, and lights the name just if it's the birthday.
  claim before Face.draw(face, _) {
    face.grid == app.layout()
      and face.places == app.reading(now).places
      and face.is_birthday == (app.reading(now).left is :today)
  }

  reading = app.reading(now)
  (least_columns, least_rows) = face.least_extent(app.layout().size)
  if columns < least_columns or rows < least_rows + footer_rows {
    plain_reading(app, reading)
    least_window = "{least_columns}x{least_rows + footer_rows}"
    return ui.text("To see the grid, make this window at least {least_window}.", align: :center)
  }

  // A very long notice has the face's rows for a while.
  if free_rows < least_rows { return plain_reading(app, reading) }

  shown = Face {
    grid: app.layout(),
    places: reading.places,
    is_birthday: reading.left is :today,
    beat: now.ms() / beat.ms(),
  }

  ui.canvas((edit frame) => shown.draw(edit frame))
}

// Part of a grid could say the wrong thing, such as ONE for TWENTY ONE, so a window that's too
// small gets the sentence as text.
fn plain_reading(app: App, reading: Reading) {
  bold = Style { bold: true }
  ui.text(reading.sentence.text(), style: bold, align: :center)
  if reading.left is :today {
    ui.text(words.as_text(app.layout().name), style: bold, align: :center)
  }
}

fn footer(app: App, message: Str, now: Moment, columns: Size, rows: Size) {
  dim = Style { dim: true }
  if message.is_empty() {
    ui.label(mark_preview(app, caption(app, now)), style: dim, align: :center)
  } else {
    marked = mark_preview(app, message)
    ui.text(marked, style: Style { bold: true }, align: :center)

    // The keys give up their row to a notice that wraps, if that's what the face needs.
    notice_rows = tui.wrap([tui.Run { text: marked, style: Style {} }], columns).size
    (_, face_rows) = face.least_extent(app.layout().size)
    if notice_rows > 1 and face_rows + notice_rows == rows { return }
  }

  help = if app.setup.is_in_family_clock { family_key_help } else { key_help }
  ui.label(help, style: dim, align: :center)
}

fn mark_preview(app: App, status: Str) -> Text {
  if app.is_previewing() { "PREVIEW · {status}" } else { status }
}

fn caption(app: App, now: Moment) -> Text {
  date = zone.format("%A %-d %B", app.next_birthday(now).start_of_day())
  mark = if app.has_unsaved_details() {
    " · not saved"
  } else if app.is_on_favorite() {
    " ★"
  } else {
    ""
  }

  "{app.setup.child.name_on_one_line()}'s big day is {date} · Layout {app.shown + 1}{mark}"
}
