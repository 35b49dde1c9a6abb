// Charges each lamp to its nearest feed, and totals the load on each feed and each supply.
part proofs/loads

import ./joined_supplies
import ./layout { Lamp }
import ./legend { Supply }
import ./nearest { Reach }
import ./power_circuit { PowerCircuit }
import ./sketch { Piece, Sketch }
import ./source { Place }

// Totals have 128 bits, so that no list of ratings can overflow one.
pub data FeedLoad { piece: Size, place: Place, supply: Char, lamps: List<Lamp>, microamps: i128 }
pub data SupplyLoad { supply: Supply, microamps: i128 }

pub data Loads {
  feeds: List<FeedLoad>,
  supplies: List<SupplyLoad>,
  unpowered: List<Lamp>,
  joined: List<joined_supplies.Group>,
}

spec fn is_charged_to(reaches: [Reach?], lamp: Lamp, feed: Size) -> Bool {
  lamp.piece < reaches.size and reaches[lamp.piece] is some(reach) and reach.feed == feed
}

// A feed has just the lamps that it's nearest to, and its load is the sum of their ratings.
spec fn is_totaled(pieces: [Piece], reaches: [Reach?], lamps: [Lamp], feed: FeedLoad) -> Bool {
  feed.piece < pieces.size
    and pieces[feed.piece].part is :feed(supply)
    and feed.supply == supply.name
    and feed.place == pieces[feed.piece].place
    and feed.lamps == lamps.filter(lamp => is_charged_to(reaches, lamp, feed.piece))
    and feed.microamps == feed.lamps.sum(lamp => lamp.kind.rating)
}

spec fn feed_pieces(pieces: [Piece]) -> [Int] {
  last = pieces.last() else return []
  earlier = feed_pieces(pieces[..pieces.size - 1])
  if last.part is :feed(_) { earlier + [pieces.size - 1] } else { earlier }
}

pub spec fn draw_of(piece: Piece) -> Int {
  if piece.part is :lamp(kind) { kind.rating } else { 0 }
}

pub fn Loads.of(drawn: Sketch, lamps: [Lamp], circuit: PowerCircuit) -> Loads {
  require lamps.all(lamp => lamp.piece < drawn.pieces.size)
  proved require layout.are_all_lamps(drawn.pieces, lamps), circuit.pieces == drawn.pieces

  claim result.unpowered == lamps.filter(lamp => circuit.nearest[lamp.piece] is none)
  claim result.feeds.map(feed => Int(feed.piece)) == feed_pieces(drawn.pieces)
  claim every feed in result.feeds { is_totaled(drawn.pieces, circuit.nearest, lamps, feed) }
  claim result.supplies.map(load => load.supply) == drawn.supplies
  claim every load in result.supplies {
    load.microamps
      == result.feeds.filter(feed => feed.supply == load.supply.name).sum(feed => feed.microamps)
  }

  claim every feed in result.feeds {
    result.supplies.count(load => load.supply.name == feed.supply) == 1
  }

  claim joined_supplies.are_groups(drawn.pieces, circuit.links, result.joined)

  // Two supplies that are wired together never pass the check.
  claim every one in 0..drawn.pieces.size {
    every other in 0..drawn.pieces.size {
      if joined_supplies.clash(drawn.pieces, circuit.links, one, other) { not result.is_sound() }
    }
  }

  // No load is lost or counted twice.
  claim result.supplies.sum(load => load.microamps) + result.unpowered.sum(lamp => lamp.kind.rating)
    == drawn.pieces.sum(piece => draw_of(piece))

  joined = joined_supplies.find(drawn.pieces, circuit)
  feeds = feed_loads(drawn.pieces, circuit.nearest, lamps)
  supplies = drawn.supplies.map(supply => supply_load(supply, feeds))
  unpowered = lamps.filter(lamp => circuit.nearest[lamp.piece] is none)
  proof lamps_add_up(drawn.pieces, lamps)
  proof feeds_add_up(drawn.pieces, circuit.nearest, lamps, feeds)
  proof supplies_add_up(drawn, feeds, supplies)
  Loads { feeds, supplies, unpowered, joined }
}

fn feed_loads(pieces: [Piece], reaches: [Reach?], lamps: [Lamp]) -> List<FeedLoad> {
  claim result.map(feed => Int(feed.piece)) == feed_pieces(pieces)
  claim every feed in result { is_totaled(pieces, reaches, lamps, feed) }

  var charged = List.filled(pieces.size, List<Lamp>())
  for index, lamp in lamps {
    invariant every feed in 0..charged.size {
      charged[feed] == lamps[..index].filter(earlier => is_charged_to(reaches, earlier, feed))
    }

    if reaches[lamp.piece] is some(reach) { charged[reach.feed].push(lamp) }
  }

  var feeds = List<FeedLoad>()
  for index, piece in pieces {
    :feed(supply) = piece.part else continue
    microamps = total(charged[index])
    feeds.push(FeedLoad {
      piece: index,
      place: piece.place,
      supply: supply.name,
      lamps: replace(edit charged[index], []),
      microamps,
    })
  }

  feeds
}

pub fn total(lamps: [Lamp]) -> i128 {
  claim result == lamps.sum(lamp => lamp.kind.rating)

  lamps.sum(lamp => i128(lamp.kind.rating))
}

fn supply_load(supply: Supply, feeds: [FeedLoad]) -> SupplyLoad {
  microamps = feeds.sum(feed => if feed.supply == supply.name { feed.microamps } else { 0 })
  SupplyLoad { supply, microamps }
}

pub fn SupplyLoad.is_overloaded(self) -> Bool { @microamps > @supply.rating }

pub fn Loads.has_enough_power(self) -> Bool {
  claim result
    == (@unpowered.size == 0 and every load in @supplies { load.microamps <= load.supply.rating })

  @unpowered.is_empty() and not @supplies.any(load => load.is_overloaded())
}

pub fn Loads.is_sound(self) -> Bool {
  claim result == (@has_enough_power() and @joined.size == 0)

  @has_enough_power() and @joined.is_empty()
}
