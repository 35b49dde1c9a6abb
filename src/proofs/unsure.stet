// Why a stretch with one feed has a loop just when one of its pieces has two ways in.
part of unsure

spec fn depth(found: [Reach?], piece: Int) -> Int {
  if 0 <= piece < found.size and found[piece] is some(reach) { reach.steps } else { 0 }
}

// Each piece of the feed's stretch has a distance from it, and all but the feed have a neighbor
// that's nearer. Its neighbors are other pieces of the stretch, and are listed once.
spec fn is_layered(power: [List<Size>], found: [Reach?], feed: Size) -> Bool {
  found.size == power.size and wiring.are_mutual(power) and every piece in 0..power.size {
    if are_connected(power, feed, piece) {
      found[piece] is not none
        and (every neighbor in power[piece] {
          are_connected(power, feed, neighbor)
            and neighbor != piece
            and power[piece].count_of(neighbor) == 1
        })
        and (piece == feed) == (depth(found, piece) == 0)
        and (piece == feed
          or any neighbor in power[piece] { depth(found, neighbor) < depth(found, piece) })
    }
  }
}

spec fn leads_in(found: [Reach?], piece: Size, neighbor: Size) -> Bool {
  neighbor < found.size
    and found[neighbor] is not none
    and depth(found, neighbor) <= depth(found, piece)
}

// Two different neighbors are no farther from the feed than this piece.
spec fn is_meeting(power: [List<Size>], found: [Reach?], piece: Size) -> Bool {
  piece < power.size and any one in power[piece] {
    any other in power[piece] {
      one != other and leads_in(found, piece, one) and leads_in(found, piece, other)
    }
  }
}

proof fn path_is_connected(
  power: [List<Size>],
  found: [Reach?],
  feed: Size,
  path: [Size],
  end: Int,
) {
  require is_layered(power, found, feed), is_path(power, path), 0 < end <= path.size
  require are_connected(power, feed, path[0])

  claim every at in 0..end { are_connected(power, feed, path[at]) }

  if end > 1 { path_is_connected(power, found, feed, path, end - 1) }
}

spec fn farthest(found: [Reach?], path: [Size], end: Int) -> Int {
  claim if 0 < end <= path.size {
    0 <= result < end
      and every at in 0..end { depth(found, path[at]) <= depth(found, path[result]) }
  }

  if end <= 1 or end > path.size { return 0 }
  held = farthest(found, path, end - 1)
  if depth(found, path[held]) < depth(found, path[end - 1]) { end - 1 } else { held }
}

// The two ways in to a loop's farthest piece are its neighbors on the loop.
proof fn loop_has_meeting(power: [List<Size>], found: [Reach?], feed: Size, path: [Size]) {
  require is_layered(power, found, feed), is_loop(power, path), are_connected(power, feed, path[0])

  claim any piece in 0..power.size {
    are_connected(power, feed, piece) and is_meeting(power, found, piece)
  }

  path_is_connected(power, found, feed, path, path.size)
  at = farthest(found, path, path.size)
  before = path[if at == 0 { path.size - 1 } else { at - 1 }]
  after = path[if at == path.size - 1 { 0 } else { at + 1 }]
  prove power[before].has(path[at])
  prove power[path[at]].has(before) and power[path[at]].has(after) and before != after
  prove leads_in(found, path[at], before) and leads_in(found, path[at], after)
}

// The path's ends are its nearest pieces, so stepping inward from the farther end either closes the
// loop or finds a new piece.
proof fn close_loop(power: [List<Size>], found: [Reach?], feed: Size, path: [Size]) {
  require is_layered(power, found, feed), is_path(power, path), path.size >= 3
  require every piece in path { are_connected(power, feed, piece) }
  require every at in 1..path.size - 1 {
    depth(found, path[at]) >= max(depth(found, path[0]), depth(found, path[path.size - 1]))
  }

  decreases depth(found, path[0]) + depth(found, path[path.size - 1])

  claim has_loop(power, feed)

  (first, last) = (path[0], path[path.size - 1])
  end = if depth(found, first) <= depth(found, last) { last } else { first }
  inward = power[end].first_where(piece => depth(found, piece) < depth(found, end))
  if not is_loop(power, path) and inward is some(next) {
    if end == last {
      close_loop(power, found, feed, path + [next])
    } else {
      close_loop(power, found, feed, [next] + path)
    }
  }
}

proof fn meeting_has_loop(power: [List<Size>], found: [Reach?], feed: Size, piece: Size) {
  require is_layered(power, found, feed),
    are_connected(power, feed, piece),
    is_meeting(power, found, piece)

  claim has_loop(power, feed)

  prove every one in power[piece] {
    every other in power[piece] {
      if one != other and leads_in(found, piece, one) and leads_in(found, piece, other) {
        has_loop(power, feed)
      }
    }
  } by {
    close_loop(power, found, feed, [one, piece, other])
  }
}

proof fn loops_are_meetings(power: [List<Size>], found: [Reach?], feed: Size) {
  require is_layered(power, found, feed)

  claim has_loop(power, feed) == any piece in 0..power.size {
    are_connected(power, feed, piece) and is_meeting(power, found, piece)
  }

  prove every ring: Ring {
    if is_loop(power, ring.pieces) and are_connected(power, feed, ring.pieces[0]) {
      any piece in 0..power.size {
        are_connected(power, feed, piece) and is_meeting(power, found, piece)
      }
    }
  } by {
    loop_has_meeting(power, found, feed, ring.pieces)
  }

  prove every piece in 0..power.size {
    if are_connected(power, feed, piece) and is_meeting(power, found, piece) {
      has_loop(power, feed)
    }
  } by {
    meeting_has_loop(power, found, feed, piece)
  }
}

// By induction on the length of the way.
proof fn wired_is_found(
  pieces: [Piece],
  power: [List<Size>],
  found: [Reach?],
  feed: Size,
  steps: Int,
) {
  require are_traced(pieces, power, found), feed < pieces.size, pieces[feed].part is :feed(_)

  claim every piece in 0..found.size {
    if wiring.is_wired(power, feed, piece, steps) { found[piece] is not none }
  }

  if steps > 0 {
    wired_is_found(pieces, power, found, feed, steps - 1)
    prove every back in 0..found.size {
      every piece in 0..found.size {
        if found[back] is not none and any neighbor in power[back] { neighbor == piece } {
          found[piece] is not none
        }
      }
    } by {
      if found[back] is some(reach) {
        prove wiring.is_wired(power, reach.feed, piece, reach.steps + 1)
      }
    }
  }
}

proof fn lone_feed_is_layered(drawn: Sketch, power: [List<Size>], found: [Reach?], feed: Size) {
  require are_traced(drawn.pieces, power, found)
  require is_feed(drawn.pieces, feed), not has_other_feed(drawn, power, feed)

  claim is_layered(power, found, feed)

  prove every piece in 0..power.size {
    every steps: stretches.Steps {
      if wiring.is_wired(power, feed, piece, steps.count) { found[piece] is not none }
    }
  } by {
    wired_is_found(drawn.pieces, power, found, feed, steps.count)
  }

  prove every piece in 0..power.size {
    if are_connected(power, feed, piece) { found[piece] is some(reach) and reach.feed == feed }
  } by {
    if found[piece] is some(reach) {
      stretches.connect(power, reach.feed, piece, stretches.Steps { count: reach.steps })
      stretches.connect_back(power, reach.feed, piece)
      stretches.connect_through(power, feed, piece, reach.feed)
    }
  }

  prove every piece in 0..power.size {
    every neighbor in power[piece] {
      if are_connected(power, feed, piece) {
        are_connected(power, feed, neighbor)
          and neighbor != piece
          and power[piece].count_of(neighbor) == 1
      }
    }
  } by {
    stretches.connect(power, piece, neighbor, stretches.Steps { count: 1 })
    stretches.connect_through(power, feed, piece, neighbor)
  }

  prove wiring.is_wired(power, feed, feed, 0) and depth(found, feed) == 0
  prove every piece in 0..power.size {
    if are_connected(power, feed, piece) and piece != feed {
      depth(found, piece) > 0
        and any neighbor in power[piece] { depth(found, neighbor) < depth(found, piece) }
    }
  } by {
    prove any neighbor in power[piece] {
      wiring.is_wired(power, feed, neighbor, depth(found, piece) - 1)
    }
  }
}

proof fn stretch_is_whole(drawn: Sketch, power: [List<Size>], stretch: Stretch) {
  require stretches.is_stretch(drawn.pieces, power, stretch)

  claim every piece in stretch.pieces {
    piece < drawn.pieces.size and are_connected(power, stretch.first_feed, piece)
  }

  claim every piece in 0..drawn.pieces.size {
    if are_connected(power, stretch.first_feed, piece) { stretch.pieces.has(piece) }
  }

  claim stretch.pieces.sum(piece => draw_at(drawn, piece))
    == worst_case(drawn, power, stretch.first_feed)
}
