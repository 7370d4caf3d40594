// Returns the period of each timer that the notice runs, until it has gone.
fn life_of(take notice: Notice) -> List<Duration> {
  var periods = List<Duration>()
  while notice.timer()?.period is some(period) {
    periods.push(period)
    notice.advance()
  }

  periods
}

test "a message has 15 seconds, and so does a warning once it can have been seen" {
  expect life_of(:blank) == [] and life_of(:message("Saved.")) == [15s]

  var notice = Notice.blank
  notice.warn("Al", none)
  expect life_of(notice) == [1ms, 1ms, 15s]
}

test "a warning says again only if it replaces another" {
  var notice = each(Notice.blank, Notice.message("Saved."))
  notice.warn("Al", none)
  expect notice.text() == "Al was changed elsewhere. Pressing s again will replace that."
  notice.warn("Al", none)
  expect notice.text() == "Al was changed elsewhere again. Pressing s again will replace that."
}
