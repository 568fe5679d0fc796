// The two ways of handling a layover. They differ only in which clock they live by.
import ./clock { Instant, Offset }
import ./roster { Roster }

pub table Strategy | title: Str            | short_title: Str {
  home             | "Stay on home time"   | "Home time"
  adapt            | "Adapt to local time" | "Adapting"
}

// If a stop's clocks change, adapting goes by the new ones from the start.
pub fn Strategy.offset_at(self, roster: Roster, at: Instant) -> Offset {
  match self {
    :home => roster.home().offset
    :adapt => roster.place_at(at).leaving_offset()
  }
}

pub fn Strategy.other(self) -> Strategy {
  if self == :home { :adapt } else { :home }
}
