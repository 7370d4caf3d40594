import ./helpers { setup_of, tiny_setup }
import ./words

const small = Dimensions { columns: 8, rows: 5 }

fn favorite_of(name: Str) -> Grid { App.new(tiny_setup(name), small).layout() }

// What a clock would find if this layout had been saved for the child whose name it has.
fn kept_with(favorite: Grid) -> Kept {
  Kept { entry: Entry.of(favorite, tiny_setup(words.as_text(favorite.name)).child) }
}

// Lets the view's tests try any message.
pub fn set_message(edit app: App, text: Str) {
  app.notice = if text.is_empty() { :blank } else { :message(text) }
}

test "the clock starts on the favorite, and the next layout is another" {
  size: Dimensions? = each(none, some(small))
  var app = App.new(tiny_setup("Ann"), size, kept_with(favorite_of("Ann")))
  expect app.layout() == favorite_of("Ann") and app.is_on_favorite()
  app.next_layout()
  expect app.layout() != favorite_of("Ann") and app.layout().size == small
}

test "a size that's asked for comes before the favorite" {
  wider = Dimensions { ..small, columns: 9 }
  var app = App.new(tiny_setup("Ann"), wider, kept_with(favorite_of("Ann")))
  expect app.layout().size == wider and not app.is_on_favorite()
  app.show_favorite()
  expect app.layout() == favorite_of("Ann")
}

test "a favorite with other phrases or another name isn't shown" {
  (setup, reason) = each(
    (setup_of("Ann", ["1-365 days: wait"]), "Your favorite can't say"),
    (tiny_setup("Bo"), "the saved grid is damaged"),
  )

  app = App.new(setup, none, kept_with(favorite_of("Ann")))
  expect app.layout().size == search.standard_size and not app.is_on_favorite()
  expect app.notice.text().contains(reason)
}

// Its CAKE and DAY cross the whole name.
fn eds_favorite() -> Grid {
  rows = ["HAPPYCAKEDAY", "PZHBIRTHDAYD"].map(row => row.char_list())
  Grid.of(rows, ['E', 'D'], grid.NameStart { column: 8, row: 0 }) else panic("it's a grid")
}

test "a favorite that would light the name is set aside at any size, and whatever else it lacks" {
  size: Dimensions? = each(none, some(eds_favorite().size), some(Dimensions { ..small, rows: 9 }))
  setup = setup_of("Ed", ["1-365 days: cake day", each("today: happy", "today: hooray")])
  var app = App.new(setup, size, kept_with(eds_favorite()))
  expect app.notice.text().contains("would light the name before the birthday")
  app.show_favorite()
  expect app.layout() != eds_favorite() and not app.is_on_favorite()
  expect app.notice.text().contains("would light the name before the birthday")
}

// Its SOON crosses the O of the name, and only the age of NINE crosses the N.
test "a favorite that would light the name at a later age is set aside now" {
  rows = ["SOONXXX", "XXNINEX"].map(row => row.char_list())
  favorite =
    Grid.of(rows, ['O', 'N'], grid.NameStart { column: 2, row: 0 }) else panic("it's a grid")
  app = App.new(setup_of("On", [`1-365 days: soon {age}`]), none, kept_with(favorite))
  expect app.notice.text().contains("would light the name before the birthday")
}

test "a favorite that has only this year's age is set aside" {
  typed = setup_of("Ann", ["1-365 days: nearly eight", "today: yay"])
  favorite = App.new(typed, Dimensions { columns: 9, rows: 5 }).layout()
  app = App.new(
    setup_of("Ann", [`1-365 days: nearly {age}`, "today: yay"]),
    none,
    kept_with(favorite),
  )
  expect app.notice.text().contains("Your favorite can't say") and not app.is_on_favorite()
}
