// Judges the estimated voltages and currents against what the sketch allows.
import big
import ./current { Rating }
import ./estimate { Estimate, Reading }
import ./layout { Lamp }
import ./loads { FeedLoad, Loads }
import ./nearest { Reach }
import ./sketch { Sketch }
import ./source { Place }

// A feed, and its lamp that has the lowest voltage.
pub data Lowest { supply: Char, place: Place, lamp: Lamp, picovolts: big.Integer }

// A piece that carries more than its limit.
pub data HotSpot { piece: Size, place: Place, microamps: i128, limit: Rating }

pub data Drops {
  lowest: List<Lowest>,
  low: List<Lamp>,
  high: List<Lamp>,
  hot: List<HotSpot>,  // the worst on each feed's ways
  dim_to: Int?,        // a percentage, if anything is low or hot
}

pub fn Drops.of(drawn: Sketch, lamps: [Lamp], totals: Loads, found: Estimate) -> Drops {
  spots = hot_spots(drawn, found.microamps)
  Drops {
    lowest: totals.feeds.filter_map(feed => lowest_of(found.readings, feed)),
    low: lamps.filter(lamp => found.readings[lamp.piece] is some(reading) and reading.is_low()),
    high: lamps.filter(lamp => found.readings[lamp.piece] is some(reading) and reading.is_high()),
    hot: worst_by_feed(spots, totals.nearest, totals.feeds),
    dim_to: dimming(found.readings, spots),
  }
}

fn lowest_of(readings: [Reading?], feed: FeedLoad) -> Lowest? {
  var lowest: Lowest? = none
  for lamp in feed.lamps {
    reading = readings[lamp.piece] else panic("a feed's lamps are powered")
    picovolts = reading.voltage()
    if lowest is some(held) and held.picovolts.compare(picovolts) <= 0 { continue }
    lowest = Lowest { supply: feed.supply, place: feed.place, lamp, picovolts }
  }

  lowest
}

fn hot_spots(drawn: Sketch, currents: [i128]) -> List<HotSpot> {
  var spots = List<HotSpot>()
  for piece, microamps in currents {
    if drawn.settings(piece).limit is some(limit) and microamps > limit {
      spots.push(HotSpot { piece, place: drawn.pieces[piece].place, microamps, limit })
    }
  }

  spots
}

fn worst_by_feed(spots: [HotSpot], found: [Reach?], feeds: [FeedLoad]) -> List<HotSpot> {
  by_feed = spots.group_by(spot => found[spot.piece]?.feed)
  feeds.filter_map(
    feed => (try by_feed.get(feed.piece)).max_by(spot => spot.microamps - spot.limit)
  )
}

// Dimming scales every current and every loss alike, so each fault allows a percentage of its own.
fn dimming(readings: [Reading?], spots: [HotSpot]) -> Int? {
  for_lamps = readings.filter_map(reading => lamp_percentage(try reading))
  for_spots = spots.map(spot => Int(i128(spot.limit) * 100 / spot.microamps))
  (for_lamps + for_spots).min()
}

fn lamp_percentage(reading: Reading) -> Int? {
  if not reading.is_low() { return none }
  spare = reading.supplied - reading.range.least
  if spare < 0 { return 0 }
  share = big.Integer.from_int(spare).mul_int(100).div_rem_floor(reading.lost)
    else panic("a low lamp loses more than it can spare")
  share.quotient.to_int() else panic("a low lamp's percentage is under 100")
}

pub fn Drops.is_sound(self) -> Bool { @low.is_empty() and @high.is_empty() and @hot.is_empty() }
