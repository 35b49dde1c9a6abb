// Finds the wiring where the estimate can't be relied on, since the power has more than one way to
// go, and one of them could carry too much.
part proofs/unsure

import ./loads
import ./nearest { Reach }
import ./power_circuit { PowerCircuit, are_traced }
import ./sketch { Piece, Sketch }
import ./source { Place }
import ./stretches { Stretch, are_connected, is_feed, is_first_feed }
import ./units { Rating }
import ./wiring { Links }

// A stretch of power wiring: its first feed, all of its lamps' ratings and its lowest limit.
pub data Warning { feed: Size, place: Place, microamps: i128, limit: Rating }

// Pieces that may form a loop. A plain List has a largest size, which `close_loop` would have to
// stay under as it lengthens its path. One in a spec type has no such limit.
spec data Ring { pieces: List<Size> }

// These pieces are all different, and each is joined to the next.
spec fn is_path(power: [List<Size>], path: [Size]) -> Bool {
  (every piece in path { piece < power.size })
    and (every at in 1..path.size { power[path[at - 1]].has(path[at]) })
    and every later in 0..path.size {
      every earlier in 0..later { path[earlier] != path[later] }
    }
}

spec fn is_loop(power: [List<Size>], path: [Size]) -> Bool {
  path.size >= 3 and is_path(power, path) and power[path[path.size - 1]].has(path[0])
}

spec fn has_loop(power: [List<Size>], feed: Int) -> Bool {
  any ring: Ring {
    is_loop(power, ring.pieces) and are_connected(power, feed, ring.pieces[0])
  }
}

spec fn has_other_feed(drawn: Sketch, power: [List<Size>], feed: Int) -> Bool {
  any other in 0..drawn.pieces.size {
    other != feed and is_feed(drawn.pieces, other) and are_connected(power, feed, other)
  }
}

spec fn draw_at(drawn: Sketch, piece: Int) -> Int {
  if 0 <= piece < drawn.pieces.size { loads.draw_of(drawn.pieces[piece]) } else { 0 }
}

// The ratings of all the lamps on a feed's stretch.
spec fn worst_case(drawn: Sketch, power: [List<Size>], feed: Int) -> Int {
  range_list(0, drawn.pieces.size)
    .sum(piece => if are_connected(power, feed, piece) { draw_at(drawn, piece) } else { 0 })
}

spec fn limit_of(drawn: Sketch, piece: Int) -> Rating? {
  if not (0 <= piece < drawn.pieces.size) { return none }
  drawn.settings_of(drawn.pieces[piece].symbol).limit
}

// A piece's limit, if it has one and is on the feed's stretch.
spec fn limit_at(drawn: Sketch, power: [List<Size>], feed: Int, piece: Int) -> Rating? {
  if are_connected(power, feed, piece) { limit_of(drawn, piece) } else { none }
}

// The power has more than one way to go, and the lamps together draw more than a limit.
spec fn is_unsure(drawn: Sketch, power: [List<Size>], feed: Int) -> Bool {
  (has_other_feed(drawn, power, feed) or has_loop(power, feed))
    and any piece in 0..drawn.pieces.size {
      limit_at(drawn, power, feed, piece) is some(limit) and worst_case(drawn, power, feed) > limit
    }
}

// The warning is called for, and has its feed's place, the sum and the lowest limit.
spec fn is_right(drawn: Sketch, power: [List<Size>], warning: Warning) -> Bool {
  is_feed(drawn.pieces, warning.feed)
    and is_unsure(drawn, power, warning.feed)
    and warning.place == drawn.pieces[warning.feed].place
    and warning.microamps == worst_case(drawn, power, warning.feed)
    and (any piece in 0..drawn.pieces.size {
      limit_at(drawn, power, warning.feed, piece) == warning.limit
    })
    and every piece in 0..drawn.pieces.size {
      if limit_at(drawn, power, warning.feed, piece) is some(limit) { warning.limit <= limit }
    }
}

pub fn find(drawn: Sketch, circuit: PowerCircuit) -> List<Warning> {
  proved require circuit.pieces == drawn.pieces

  claim every warning in result {
    is_first_feed(drawn.pieces, circuit.links, warning.feed)
      and is_right(drawn, circuit.links, warning)
  }

  // No stretch that's unsure is passed over in silence.
  claim every feed in 0..drawn.pieces.size {
    if is_first_feed(drawn.pieces, circuit.links, feed) and is_unsure(drawn, circuit.links, feed) {
      any warning in result { warning.feed == feed }
    }
  }

  // Each is listed once, in reading order.
  claim every later in 0..result.size {
    every earlier in 0..later { result[earlier].feed < result[later].feed }
  }

  var warnings = List<Warning>()
  for done, stretch in circuit.stretches {
    invariant every earlier in circuit.stretches[..done] {
      if is_unsure(drawn, circuit.links, earlier.first_feed) {
        any warning in warnings { warning.feed == earlier.first_feed }
      }
    }

    invariant every warning in warnings {
      is_first_feed(drawn.pieces, circuit.links, warning.feed)
        and is_right(drawn, circuit.links, warning)
        and every later in done..circuit.stretches.size {
          warning.feed < circuit.stretches[later].first_feed
        }
    }

    if judge(drawn, circuit, stretch) is some(warning) { warnings.push(warning) }
  }

  proof stretches.first_feeds_are_listed(drawn.pieces, circuit.links, circuit.stretches)
  warnings
}

fn judge(drawn: Sketch, circuit: PowerCircuit, stretch: Stretch) -> Warning? {
  proved require circuit.pieces == drawn.pieces
  proved require stretches.is_stretch(drawn.pieces, circuit.links, stretch)

  claim (result is not none) == is_unsure(drawn, circuit.links, stretch.first_feed)
  claim if result is some(warning) {
    warning.feed == stretch.first_feed and is_right(drawn, circuit.links, warning)
  }

  proof stretch_is_whole(drawn, circuit.links, stretch)
  feed = stretch.first_feed
  limit = try lowest_limit(drawn, stretch.pieces)
  microamps = stretch.pieces.sum(piece => i128(rating_of(drawn.pieces[piece])))
  if microamps <= limit or not has_second_way(drawn, circuit, stretch) { return none }

  Warning { feed, place: drawn.pieces[feed].place, microamps, limit }
}

fn lowest_limit(drawn: Sketch, pieces: [Size]) -> Rating? {
  claim if result is some(lowest) {
    any piece in pieces { limit_of(drawn, piece) == lowest }
  }

  claim every piece in pieces {
    if limit_of(drawn, piece) is some(limit) { result is some(lowest) and lowest <= limit }
  }

  pieces.filter_map(piece => drawn.settings(piece).limit).min()
}

fn rating_of(piece: Piece) -> Rating {
  if piece.part is :lamp(kind) { kind.rating } else { 0 }
}

fn has_second_way(drawn: Sketch, circuit: PowerCircuit, stretch: Stretch) -> Bool {
  proved require circuit.pieces == drawn.pieces
  proved require stretches.is_stretch(drawn.pieces, circuit.links, stretch)

  claim result
    == (has_other_feed(drawn, circuit.links, stretch.first_feed)
      or has_loop(circuit.links, stretch.first_feed))

  proof stretch_is_whole(drawn, circuit.links, stretch)
  feed = stretch.first_feed
  if stretch.pieces.any(piece => piece != feed and drawn.pieces[piece].part is :feed(_)) {
    return true
  }

  proof lone_feed_is_layered(drawn, circuit.links, circuit.nearest, feed)
  proof loops_are_meetings(circuit.links, circuit.nearest, feed)
  stretch.pieces.any(piece => has_two_ways_in(circuit.links, circuit.nearest, piece))
}

// With one feed and no loop, just one of a piece's neighbors leads back toward the feed. But the
// farthest piece of a loop has two that are no farther than itself.
fn has_two_ways_in(power: Links, reaches: [Reach?], piece: Size) -> Bool {
  claim if reaches[piece] is not none
      and every neighbor in power[piece] { power[piece].count_of(neighbor) == 1 } {
    result == is_meeting(power, reaches, piece)
  }

  reach = reaches[piece] else return false
  power[piece].count(neighbor => reaches[neighbor] is some(near) and near.steps <= reach.steps) >= 2
}
