// What a child's clock says in place of its caption, and for how long.
//
// s may replace a change that was made elsewhere only while its warning is the notice (rule 11), so
// whatever takes a warning off the screen ends it. App.save has the other half of that rule.
import ./favorites { Entry }

pub const time_on_screen = 15s

// Keys that were typed before a warning was drawn have all been read by the second tick. The first
// isn't enough, since it's overdue if the save had to wait.
const tick = 1ms
const ticks_to_be_seen = 2

pub type Notice = blank | message(Text) | warning(Warning)

// That the child was changed elsewhere, to this entry.
pub type Warning { text: Text, pub readonly entry: Entry?, ticks: Size = 0 }

// Whether the user can have seen it. Until then, an s isn't an answer to it.
pub fn Warning.is_seen(self) -> Bool { @ticks >= ticks_to_be_seen }

// It's empty if there's nothing to say.
pub fn Notice.text(self) -> Str {
  match self {
    :blank => ""
    :message(text) => text
    :warning(warning) => warning.text
  }
}

// Call this if a save was refused, with the child's name and the entry that it found.
pub fn Notice.warn(edit self, name: Str, take entry: Entry?) {
  claim self is :warning(warning) and warning.entry == old entry and not warning.is_seen()

  change = if self is :warning(_) { "was changed elsewhere again" } else { "was changed elsewhere" }
  self = :warning(Warning { text: "{name} {change}. Pressing s again will replace that.", entry })
}

// The view starts a timer afresh whenever its name changes.
pub data Timer { name: Str, period: Duration }

// A notice's timer is named after it, so a new one gets its full time. So does a warning that's
// repeated word for word, since its ticks come in between.
pub fn Notice.timer(self) -> Timer? {
  match self {
    :blank => none
    :warning(warning) if not warning.is_seen() => Timer { name: "warning", period: tick }
    :message(_) | :warning(_) => Timer { name: @text(), period: time_on_screen }
  }
}

// Call this when its timer is due.
pub fn Notice.advance(edit self) {
  if edit self is :warning(warning) and not warning.is_seen() {
    warning.ticks += 1
  } else {
    self = :blank
  }
}
