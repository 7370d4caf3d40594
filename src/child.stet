// A grandchild, as the user described them. It's all that a clock needs to be started again.
import time { Date }
import ./countdown
import ./failure { Mistake }
import ./words { Word }

pub type Child {
  // As it was typed.
  pub readonly name: Text,
  // The name as the grid spells it.
  pub readonly capitals: Word,
  pub readonly born: Date,
  // As they were typed. With none, the clock has its own.
  pub readonly phrases: List<Text>,
}

pub fn Child.new(name: Str, born: Date, take phrases: List<Text> = []) -> Child fails Mistake {
  capitals = words.spell_name(name) catch e { fail Mistake { message: "can't use that name: {e}" } }
  Child { name, capitals, born, phrases }
}

// A name may have been typed with a tab or a line break between its parts.
pub fn Child.name_on_one_line(self) -> Text {
  words.as_text(@name.char_list().map(char => if char.is_unsafe_to_print() { ' ' } else { char }))
}

// It's 0 on the birthday.
pub fn Child.days_to_go(self, today: Date) -> Int {
  claim result >= 0 and (result == 0) == countdown.is_birthday(@born, today)

  time.days_between(today, countdown.next_birthday(@born, today))
}

// The family's order is by next birthday, and then by name in capitals.
pub fn Child.rank(self, today: Date) -> (Int, Word) { (@days_to_go(today), @capitals) }

// Returns a line such as "Olivia 2019-03-14: in 66 days".
pub fn Child.listing(self, today: Date) -> Text {
  wait = match @days_to_go(today) {
    0 => "today"
    1 => "tomorrow"
    days => "in {days} days"
  }

  "{@name_on_one_line()} {@born}: {wait}"
}

// A child who stays saved, but can't be shown.
pub data LeftOut { name: Text, reason: Text }

pub LeftOut is Shown {
  fn text(self) -> Text {
    "{@name} is left out, but stays saved: {@reason.trim_suffix(".")}."
  }
}
