// Judges the estimated voltages and currents against what the sketch allows.
import big
import ./estimate { Estimate, Reading }
import ./layout { Lamp }
import ./loads { FeedLoad }
import ./source { Place }

// A feed, and its lamp that has the lowest voltage.
pub data Lowest { supply: Char, place: Place, lamp: Lamp, picovolts: big.Integer }

pub data Drops { lowest: List<Lowest>, low: List<Lamp>, high: List<Lamp> }

pub fn Drops.of(found: Estimate, lamps: [Lamp], feeds: [FeedLoad]) -> Drops {
  Drops {
    lowest: feeds.filter_map(feed => lowest_of(found.readings, feed)),
    low: lamps.filter(lamp => found.readings[lamp.piece] is some(reading) and reading.is_low()),
    high: lamps.filter(lamp => found.readings[lamp.piece] is some(reading) and reading.is_high()),
  }
}

fn lowest_of(readings: [Reading?], feed: FeedLoad) -> Lowest? {
  var lowest: Lowest? = none
  for lamp in feed.lamps {
    reading = readings[lamp.piece] else panic("a feed's lamps are powered")
    picovolts = reading.voltage()
    if lowest is some(held) and held.picovolts.compare(picovolts) <= 0 { continue }
    lowest = Lowest { supply: feed.supply, place: feed.place, lamp, picovolts }
  }

  lowest
}

pub fn Drops.is_sound(self) -> Bool { @low.is_empty() and @high.is_empty() }
