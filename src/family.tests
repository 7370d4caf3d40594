import ./grid { Dimensions }
import ./helpers { moment, tiny_setup }

fn family_of(children: [(Str, Str)], now: Moment) -> Family {
  size = Dimensions { columns: 8, rows: 5 }
  Family.new(children.map(((name, born)) => App.new(tiny_setup(name, born), size)), now)
}

// Returns who's shown in each of the next four half minutes.
fn Family.turns_from(self, time: Str) -> Text {
  start = moment("{time}Z")
  List
    .filled_by(4, turn => {
      name = @shown(start + 30s * turn).setup.child.name
      expect @shown(start + 30s * turn + 29.999s).setup.child.name == name
      name
    })
    .join(" ")
}

test "the next birthday's children take turns, in the order of their names in capitals" {
  family = family_of(
    [("Zed", "2019-06-20"), ("Oli", "2019-03-14"), ("Bo", "2021-06-20"), ("al", "2030-06-20")],
    moment("2027-01-07T12:00:00Z"),
  )

  expect family.turns_from("2027-01-07T12:00:00") == "Oli Oli Oli Oli"
  expect family.turns_from("2027-03-14T23:59:00") == "Oli Oli al Bo"
  expect family.turns_from("2027-06-19T23:59:00") == "Bo Zed al Bo"
  expect family.turns_from("2027-06-20T23:59:00") == "Bo Zed Oli Oli"
  expect family.turns_from("9998-12-31T23:59:00") == "Oli Oli Oli Oli"
}

test "a 29 February birthday is shared with the 28th, except in a leap year" {
  family = family_of([("Leo", "2020-02-29"), ("Ada", "2022-02-28")], moment("2027-01-07T12:00:00Z"))
  expect family.turns_from("2027-02-28T12:00:00") == "Ada Leo Ada Leo"
  expect family.turns_from("2027-02-28T23:59:00") == "Ada Leo Ada Ada"
  expect family.turns_from("2028-02-28T23:59:00") == "Ada Ada Leo Leo"
  expect family.turns_from("2028-02-29T23:59:00") == "Leo Leo Ada Leo"
}
