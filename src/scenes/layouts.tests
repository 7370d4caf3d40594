// The layouts that the search finds, and what the program says if there's none. If a layout here
// changes, so have other people's (see search.stet).
import server/scenarios
import ../main { play }
import ./driver { letters_on, quit, refusal, start }
import ./samples { Grids, olivias_favorite }

test "a clock with no age has the first layout that it always had" with scenarios {
  play(() => {
    clock = start("Olivia 2019-03-14")
    expect letters_on(clock) == olivias_favorite.rows
    quit(clock)
  })
}

test "a count and an age have the first layout that they always had" with scenarios {
  set_time_limit(120s)
  play(() => {
    clock = start(`Olivia 2019-03-14 "{days} sleep(s) until you are {age}" --grid 22x17`)
    expect letters_on(clock).first() == "TWONENPH·THREERHUNDRED"
    expect letters_on(clock).last() == "THREETWO·SEVENTEENFOUR"
    quit(clock)
  })
}

test "a name that any crossing would give away has the layout that it always had" with scenarios {
  set_time_limit(120s)
  play(() => {
    clock = start("E 2019-03-14")
    expect letters_on(clock).first() == "ABOUTWONLYP·ONEMAKE"
    expect letters_on(clock).last() == "UNTILTOJGON·CAKEWRB"
    quit(clock)
  })
}

test "if no layout is found, it says so, and the grid that it suggests works" with scenarios {
  set_time_limit(120s)
  play(() => {
    message = refusal("Olivia 2019-03-14 --grid 10x10", 1)
    option = message.strip_prefix("No layout was found for a grid of 10x10. Try a larger one: ")
    quit(start("Olivia 2019-03-14 {option else panic("{message}")}"))
  })
}

test "if the largest grid is too small, it says so" with scenarios {
  play(() => {
    expect refusal("{"A".repeat(101)} 2019-03-14", 1)
      == "No layout was found for a grid of 19x15. "
        + "Grids go no larger than 100x100, so try fewer or shorter words."
  })
}
