// Judges the estimated voltages and currents against what the sketch allows.
import big
import ./estimate { Estimate, Reading }
import ./layout { Lamp }
import ./loads { FeedLoad, Loads, SupplyLoad }
import ./nearest { Reach }
import ./sketch { Sketch }
import ./source { Place }
import ./units { Rating }
import ./ways { Ways }

// A feed, and its lamp that has the lowest voltage.
pub data Lowest { supply: Char, place: Place, lamp: Lamp, picovolts: big.Integer }

// A piece that carries more than its limit, on one of this feed's ways.
pub data HotSpot { feed: Size, piece: Size, place: Place, microamps: i128, limit: Rating }
  where microamps > limit

pub data Drops {
  lowest: List<Lowest>,
  low: List<Lamp>,
  high: List<Lamp>,
  hot: List<HotSpot>,  // the worst on each feed's ways
  dim_to: Int?,        // a percentage, if anything is low, hot or overloaded
}

spec fn is_over_limit(drawn: Sketch, currents: [i128], piece: Size, percentage: Int) -> Bool {
  piece < currents.size
    and piece < drawn.pieces.size
    and drawn.settings(piece).limit is some(limit)
    and currents[piece] * percentage > limit * 100
}

spec fn gets_enough(reading: Reading, percentage: Int) -> Bool {
  reading.supplied * 100 - reading.lost.value() * percentage >= reading.range.least * 100
}

// Nothing is low, hot or overloaded when every lamp draws this percentage of its rating.
spec fn is_safe(drawn: Sketch, totals: Loads, estimated: Estimate, percentage: Int) -> Bool {
  (every each in estimated.readings {
    if each is some(reading) { gets_enough(reading, percentage) }
  })
    and (every load in totals.supplies { load.microamps * percentage <= load.supply.rating * 100 })
    and every piece in 0..estimated.microamps.size {
      not is_over_limit(drawn, estimated.microamps, piece, percentage)
    }
}

// These are just the pieces that are over their limits.
spec fn are_hot_spots(drawn: Sketch, currents: [i128], spots: [HotSpot]) -> Bool {
  (every spot in spots { is_hot_spot(drawn, currents, spot) }) and every piece in 0..currents.size {
    if is_over_limit(drawn, currents, piece, 100) {
      any spot in spots { spot.piece == piece }
    }
  }
}

spec fn is_hot_spot(drawn: Sketch, currents: [i128], spot: HotSpot) -> Bool {
  is_over_limit(drawn, currents, spot.piece, 100)
    and spot.place == drawn.pieces[spot.piece].place
    and spot.microamps == currents[spot.piece]
    and drawn.settings(spot.piece).limit == spot.limit
}

pub fn Drops.of(
  drawn: Sketch,
  lamps: [Lamp],
  paths: Ways,
  totals: Loads,
  estimated: Estimate,
) -> Drops {
  require lamps.all(lamp => lamp.piece < estimated.readings.size)

  claim result.low == lamps.filter(lamp => {
    estimated.readings[lamp.piece] is some(reading) and not gets_enough(reading, 100)
  })

  claim result.high == lamps.filter(lamp => {
    estimated.readings[lamp.piece] is some(reading) and reading.supplied > reading.range.most
  })

  claim every spot in result.hot { is_hot_spot(drawn, estimated.microamps, spot) }

  // The check passes just when no lamp is outside its range, and no piece is over its limit.
  claim result.is_sound()
    == ((every lamp in lamps {
      if estimated.readings[lamp.piece] is some(reading) {
        gets_enough(reading, 100) and reading.supplied <= reading.range.most
      }
    })
      and every piece in 0..estimated.microamps.size {
        not is_over_limit(drawn, estimated.microamps, piece, 100)
      })

  // The percentage is the highest that's safe, or 0 if none is.
  claim (result.dim_to is none) == is_safe(drawn, totals, estimated, 100)
  claim if result.dim_to is some(highest) {
    0 <= highest < 100 and every percentage in 1..=100 {
      is_safe(drawn, totals, estimated, percentage) == (percentage <= highest)
    }
  }

  spots = hot_spots(drawn, paths.nearest, estimated.microamps)
  Drops {
    lowest: totals.feeds.filter_map(feed => lowest_of(estimated.readings, feed)),
    low: lamps.filter(lamp => estimated.readings[lamp.piece] is some(reading) and reading.is_low()),
    high: lamps.filter(
      lamp => estimated.readings[lamp.piece] is some(reading) and reading.is_high()
    ),
    hot: worst_by_feed(spots),
    dim_to: dimming(estimated.readings, spots, totals.supplies),
  }
}

spec fn voltage_at(readings: [Reading?], lamp: Lamp) -> Int {
  if lamp.piece < readings.size and readings[lamp.piece] is some(reading) {
    reading.supplied - reading.lost.value()
  } else {
    0
  }
}

spec fn is_lowest(readings: [Reading?], lamps: [Lamp], lowest: Lowest) -> Bool {
  lamps.has(lowest.lamp)
    and lowest.picovolts.value() == voltage_at(readings, lowest.lamp)
    and every lamp in lamps { lowest.picovolts.value() <= voltage_at(readings, lamp) }
}

fn lowest_of(readings: [Reading?], feed: FeedLoad) -> Lowest? {
  claim (result is none) == feed.lamps.is_empty()
  claim if result is some(chosen) { is_lowest(readings, feed.lamps, chosen) }

  var lowest: Lowest? = none
  for done, lamp in feed.lamps {
    invariant if lowest is some(held) {
      is_lowest(readings, feed.lamps[..done], held)
    } else {
      done == 0
    }

    reading = readings[lamp.piece] else panic("a feed's lamps are powered")
    picovolts = reading.voltage()
    if lowest is some(held) and held.picovolts.compare(picovolts) <= 0 { continue }
    lowest = Lowest { supply: feed.supply, place: feed.place, lamp, picovolts }
  }

  lowest
}

fn hot_spots(drawn: Sketch, reaches: [Reach?], currents: [i128]) -> List<HotSpot> {
  claim are_hot_spots(drawn, currents, result)

  var spots = List<HotSpot>()
  for piece, microamps in currents {
    if drawn.settings(piece).limit is some(limit) and microamps > limit {
      reach = reaches[piece] else panic("only a powered piece carries a current")
      spots.push(HotSpot {
        feed: reach.feed,
        piece,
        place: drawn.pieces[piece].place,
        microamps,
        limit,
      })
    }
  }

  spots
}

// Keeps the spot that's most amps over for each feed, or the first in reading order if there's a
// tie.
fn worst_by_feed(spots: [HotSpot]) -> List<HotSpot> {
  claim every spot in result { spots.has(spot) }
  claim result.is_empty() == spots.is_empty()

  var worst = spots.sorted_by(spot => (spot.feed, spot.limit - spot.microamps, spot.piece))
  worst.dedup_by(spot => spot.feed)
  worst
}

// Dimming scales every current and every loss alike, so each fault allows a percentage of its own.
fn dimming(readings: [Reading?], spots: [HotSpot], supplies: [SupplyLoad]) -> Int? {
  claim if result is some(highest) { 0 <= highest < 100 }
  claim every percentage in 1..=100 {
    (percentage <= (result else 100))
      == ((every each in readings {
        if each is some(reading) { gets_enough(reading, percentage) }
      })
        and (every spot in spots { spot.microamps * percentage <= spot.limit * 100 })
        and every load in supplies { load.microamps * percentage <= load.supply.rating * 100 })
  }

  for_lamps = readings.filter_map(reading => lamp_percentage(try reading))
  for_spots = spots.filter_map(spot => current_percentage(spot.microamps, spot.limit))
  for_supplies = supplies.filter_map(load => current_percentage(load.microamps, load.supply.rating))
  (for_lamps + for_spots + for_supplies).min()
}

fn lamp_percentage(reading: Reading) -> Int? {
  claim if result is some(highest) { 0 <= highest < 100 }
  claim every percentage in 1..=100 {
    gets_enough(reading, percentage) == (percentage <= (result else 100))
  }

  if not reading.is_low() { return none }
  spare = reading.supplied - reading.range.least
  if spare < 0 { return 0 }
  share = big.Integer.from_int(spare).mul_int(100).div_rem_floor(reading.lost)
    else panic("a low lamp loses more than it can spare")
  share.quotient.to_int() else panic("a low lamp's percentage is under 100")
}

fn current_percentage(microamps: i128, most: Rating) -> Int? {
  claim if result is some(highest) { 0 <= highest < 100 }
  claim every percentage in 1..=100 {
    (microamps * percentage <= most * 100) == (percentage <= (result else 100))
  }

  if microamps <= most { return none }
  Int(i128(most) * 100 / microamps)
}

pub fn Drops.is_sound(self) -> Bool { @low.is_empty() and @high.is_empty() and @hot.is_empty() }
