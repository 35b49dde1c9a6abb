// Finds the wiring where the estimate can't be relied on, since the power has more than one way to
// go, and one of them could carry too much.
part proofs/unsure

import ./current { Rating }
import ./loads
import ./nearest { Reach }
import ./power_circuit { PowerCircuit, are_traced }
import ./sketch { Piece, Sketch }
import ./source { Place }
import ./stretches { are_connected }
import ./wiring { Links }

// A stretch of power wiring: its first feed, all of its lamps' ratings and its lowest limit.
pub data Warning { feed: Size, place: Place, microamps: i128, limit: Rating }

// Pieces that may form a loop. Unlike a List, this has no upper limit.
spec data Ring { pieces: List<Size> }

// These pieces are all different, and each is joined to the next.
spec fn is_path(power: [List<Size>], path: [Size]) -> Bool {
  (every piece in path { piece < power.size })
    and (every at in 1..path.size { power[path[at - 1]].has(path[at]) })
    and every later in 0..path.size {
      every earlier in 0..later { path[earlier] != path[later] }
    }
}

spec fn is_loop(power: [List<Size>], path: [Size]) -> Bool {
  path.size >= 3 and is_path(power, path) and power[path[path.size - 1]].has(path[0])
}

spec fn has_loop(power: [List<Size>], feed: Int) -> Bool {
  any ring: Ring {
    is_loop(power, ring.pieces) and are_connected(power, feed, ring.pieces[0])
  }
}

spec fn is_feed(drawn: Sketch, piece: Int) -> Bool {
  0 <= piece < drawn.pieces.size and drawn.pieces[piece].part is :feed(_)
}

spec fn is_first_feed(drawn: Sketch, power: [List<Size>], feed: Int) -> Bool {
  is_feed(drawn, feed) and every earlier in 0..feed {
    not (is_feed(drawn, earlier) and are_connected(power, feed, earlier))
  }
}

spec fn has_other_feed(drawn: Sketch, power: [List<Size>], feed: Int) -> Bool {
  any other in 0..drawn.pieces.size {
    other != feed and is_feed(drawn, other) and are_connected(power, feed, other)
  }
}

spec fn draw_at(drawn: Sketch, piece: Int) -> Int {
  if 0 <= piece < drawn.pieces.size { loads.draw_of(drawn.pieces[piece]) } else { 0 }
}

// The ratings of all the lamps on a feed's stretch.
spec fn worst_case(drawn: Sketch, power: [List<Size>], feed: Int) -> Int {
  range_list(0, drawn.pieces.size)
    .sum(piece => if are_connected(power, feed, piece) { draw_at(drawn, piece) } else { 0 })
}

// A piece's limit, if it has one and is on the feed's stretch.
spec fn limit_at(drawn: Sketch, power: [List<Size>], feed: Int, piece: Int) -> Rating? {
  if not (0 <= piece < drawn.pieces.size and are_connected(power, feed, piece)) { return none }
  drawn.properties.get(drawn.pieces[piece].symbol).limit
}

// The power has more than one way to go, and the lamps together draw more than a limit.
spec fn is_unsure(drawn: Sketch, power: [List<Size>], feed: Int) -> Bool {
  (has_other_feed(drawn, power, feed) or has_loop(power, feed))
    and any piece in 0..drawn.pieces.size {
      limit_at(drawn, power, feed, piece) is some(limit) and worst_case(drawn, power, feed) > limit
    }
}

// The warning is called for, and has its feed's place, the sum and the lowest limit.
spec fn is_right(drawn: Sketch, power: [List<Size>], warning: Warning) -> Bool {
  is_feed(drawn, warning.feed)
    and is_unsure(drawn, power, warning.feed)
    and warning.place == drawn.pieces[warning.feed].place
    and warning.microamps == worst_case(drawn, power, warning.feed)
    and (any piece in 0..drawn.pieces.size {
      limit_at(drawn, power, warning.feed, piece) == warning.limit
    })
    and every piece in 0..drawn.pieces.size {
      if limit_at(drawn, power, warning.feed, piece) is some(limit) { warning.limit <= limit }
    }
}

pub fn find(drawn: Sketch, circuit: PowerCircuit) -> List<Warning> {
  proved require circuit.pieces == drawn.pieces

  claim every warning in result {
    is_first_feed(drawn, circuit.links, warning.feed) and is_right(drawn, circuit.links, warning)
  }

  // No stretch that's unsure is passed over in silence.
  claim every feed in 0..drawn.pieces.size {
    if is_first_feed(drawn, circuit.links, feed) and is_unsure(drawn, circuit.links, feed) {
      any warning in result { warning.feed == feed }
    }
  }

  // Each is listed once, in reading order.
  claim every later in 0..result.size {
    every earlier in 0..later { result[earlier].feed < result[later].feed }
  }

  power = circuit.links
  found = circuit.nearest
  labels = circuit.labels
  members = by_label(labels)
  var warnings = List<Warning>(), seen = Set<Size>()
  for index, piece in drawn.pieces {
    invariant every label: Size {
      seen.has(label)
        == any earlier in 0..index { is_feed(drawn, earlier) and labels[earlier] == label }
    }

    invariant every feed in 0..index {
      if is_first_feed(drawn, power, feed) and is_unsure(drawn, power, feed) {
        any warning in warnings { warning.feed == feed }
      }
    }

    invariant every warning in warnings {
      warning.feed < index
        and is_first_feed(drawn, power, warning.feed)
        and is_right(drawn, power, warning)
    }

    if piece.part is not :feed(_) or seen.has(labels[index]) { continue }
    seen.add(labels[index])
    stretch = members[labels[index]]
    proof members_are_stretch(drawn, power, labels, index, stretch, labels.size)
    proof if not has_other_feed(drawn, power, index) {
      lone_feed_is_layered(drawn, power, found, labels, index)
    }

    if judge(drawn, power, found, index, stretch) is some(warning) { warnings.push(warning) }
  }

  warnings
}

// Lists the pieces that have each label.
fn by_label(labels: [Size]) -> List<List<Size>> {
  claim result.size == labels.size
  claim every label in 0..result.size { result[label] == with_label(labels, label, labels.size) }

  var members = List.filled(labels.size, List<Size>())
  for piece, label in labels { members[label].push(piece) }

  members
}

fn judge(drawn: Sketch, power: Links, found: [Reach?], feed: Size, stretch: [Size]) -> Warning? {
  proved require is_feed(drawn, feed), is_stretch(drawn, power, feed, stretch)
  proved require has_other_feed(drawn, power, feed) or is_layered(power, found, feed)
  proved require power.size == drawn.pieces.size

  claim (result is not none) == is_unsure(drawn, power, feed)
  claim if result is some(warning) { warning.feed == feed and is_right(drawn, power, warning) }

  proof if not has_other_feed(drawn, power, feed) { loops_are_meetings(power, found, feed) }
  limit = try stretch.filter_map(piece => drawn.settings(piece).limit).min()
  microamps = stretch.sum(piece => i128(rating_of(drawn.pieces[piece])))
  if microamps <= limit { return none }

  is_shared = stretch.any(piece => piece != feed and drawn.pieces[piece].part is :feed(_))
  if not (is_shared or stretch.any(piece => has_two_ways_in(power, found, piece))) { return none }

  Warning { feed, place: drawn.pieces[feed].place, microamps, limit }
}

fn rating_of(piece: Piece) -> Rating {
  if piece.part is :lamp(kind) { kind.rating } else { 0 }
}

// With one feed and no loop, just one of a piece's neighbors leads back toward the feed. But the
// farthest piece of a loop has two that are no farther than itself.
fn has_two_ways_in(power: Links, found: [Reach?], piece: Size) -> Bool {
  claim if found[piece] is not none
      and every neighbor in power[piece] { power[piece].count_of(neighbor) == 1 } {
    result == is_meeting(power, found, piece)
  }

  reach = found[piece] else return false
  power[piece].count(neighbor => found[neighbor] is some(near) and near.steps <= reach.steps) >= 2
}
