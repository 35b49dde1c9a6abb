// The voltages, resistances and current limits that a sketch gives to its characters.
import ./legend { Part }
import ./units { Microohms, Picovolts, Rating }

// The voltages that a lamp works on.
pub data Range { least: Picovolts, most: Picovolts }

// What's been said about one character. Only a supply has a voltage, and only a lamp has a range.
pub data Settings {
  voltage: Picovolts? = none,
  range: Range? = none,
  resistance: Microohms? = none,
  limit: Rating? = none,
}

// What one line says.
pub type Setting = voltage(Picovolts) | range(Range) | resistance(Microohms) | limit(Rating)

pub fn Settings.set(edit self, setting: Setting) {
  match setting {
    :voltage(voltage) => @voltage = voltage
    :range(range) => @range = range
    :resistance(resistance) => @resistance = resistance
    :limit(limit) => @limit = limit
  }
}

// Says why a part can't be given this setting, or returns none if it can.
pub fn Setting.misfit(self, part: Part) -> Text? {
  if not legend.carries(part, :power) { return "carries no power" }
  match (part, self) {
    (:wire(_, _) | :arrow(_), :voltage(_) | :range(_)) => "is wiring, so it can't be given volts"
    (:lamp(_), :voltage(_)) => "is a lamp, so it takes two voltages, its least and its most"
    (:feed(_), :range(_)) => "is a supply, so it takes one voltage"
    else => none
  }
}
