// Why a stretch with one feed has a loop just when one of its pieces has two ways in.
part of unsure

spec fn depth(reaches: [Reach?], piece: Int) -> Int {
  if 0 <= piece < reaches.size and reaches[piece] is some(reach) { reach.steps } else { 0 }
}

// Each piece of the feed's stretch has a distance from it, and all but the feed have a neighbor
// that's nearer. Its neighbors are other pieces of the stretch, and are listed once.
spec fn is_layered(power: [List<Size>], reaches: [Reach?], feed: Size) -> Bool {
  reaches.size == power.size and wiring.are_mutual(power) and every piece in 0..power.size {
    if are_connected(power, feed, piece) {
      reaches[piece] is not none
        and (every neighbor in power[piece] {
          are_connected(power, feed, neighbor)
            and neighbor != piece
            and power[piece].count_of(neighbor) == 1
        })
        and (piece == feed) == (depth(reaches, piece) == 0)
        and (piece == feed
          or any neighbor in power[piece] { depth(reaches, neighbor) < depth(reaches, piece) })
    }
  }
}

spec fn leads_in(reaches: [Reach?], piece: Size, neighbor: Size) -> Bool {
  neighbor < reaches.size
    and reaches[neighbor] is not none
    and depth(reaches, neighbor) <= depth(reaches, piece)
}

// Two different neighbors are no farther from the feed than this piece.
spec fn is_meeting(power: [List<Size>], reaches: [Reach?], piece: Size) -> Bool {
  piece < power.size and any one in power[piece] {
    any other in power[piece] {
      one != other and leads_in(reaches, piece, one) and leads_in(reaches, piece, other)
    }
  }
}

proof fn path_is_connected(
  power: [List<Size>],
  reaches: [Reach?],
  feed: Size,
  path: [Size],
  end: Int,
) {
  require is_layered(power, reaches, feed), is_path(power, path), 0 < end <= path.size
  require are_connected(power, feed, path[0])

  claim every at in 0..end { are_connected(power, feed, path[at]) }

  if end > 1 { path_is_connected(power, reaches, feed, path, end - 1) }
}

spec fn farthest(reaches: [Reach?], path: [Size], end: Int) -> Int {
  claim if 0 < end <= path.size {
    0 <= result < end
      and every at in 0..end { depth(reaches, path[at]) <= depth(reaches, path[result]) }
  }

  if end <= 1 or end > path.size { return 0 }
  held = farthest(reaches, path, end - 1)
  if depth(reaches, path[held]) < depth(reaches, path[end - 1]) { end - 1 } else { held }
}

// The two ways in to a loop's farthest piece are its neighbors on the loop.
proof fn loop_has_meeting(power: [List<Size>], reaches: [Reach?], feed: Size, path: [Size]) {
  require is_layered(power, reaches, feed),
    is_loop(power, path),
    are_connected(power, feed, path[0])

  claim any piece in 0..power.size {
    are_connected(power, feed, piece) and is_meeting(power, reaches, piece)
  }

  path_is_connected(power, reaches, feed, path, path.size)
  at = farthest(reaches, path, path.size)
  before = path[if at == 0 { path.size - 1 } else { at - 1 }]
  after = path[if at == path.size - 1 { 0 } else { at + 1 }]
  prove power[before].has(path[at])
  prove power[path[at]].has(before) and power[path[at]].has(after) and before != after
  prove leads_in(reaches, path[at], before) and leads_in(reaches, path[at], after)
}

// The path's ends are its nearest pieces, so stepping inward from the farther end either closes the
// loop or finds a new piece.
proof fn close_loop(power: [List<Size>], reaches: [Reach?], feed: Size, path: [Size]) {
  require is_layered(power, reaches, feed), is_path(power, path), path.size >= 3
  require every piece in path { are_connected(power, feed, piece) }
  require every at in 1..path.size - 1 {
    depth(reaches, path[at]) >= max(depth(reaches, path[0]), depth(reaches, path[path.size - 1]))
  }

  decreases depth(reaches, path[0]) + depth(reaches, path[path.size - 1])

  claim has_loop(power, feed)

  (first, last) = (path[0], path[path.size - 1])
  end = if depth(reaches, first) <= depth(reaches, last) { last } else { first }
  inward = power[end].first_where(piece => depth(reaches, piece) < depth(reaches, end))
  if not is_loop(power, path) and inward is some(next) {
    if end == last {
      close_loop(power, reaches, feed, path + [next])
    } else {
      close_loop(power, reaches, feed, [next] + path)
    }
  }
}

proof fn meeting_has_loop(power: [List<Size>], reaches: [Reach?], feed: Size, piece: Size) {
  require is_layered(power, reaches, feed),
    are_connected(power, feed, piece),
    is_meeting(power, reaches, piece)

  claim has_loop(power, feed)

  prove every one in power[piece] {
    every other in power[piece] {
      if one != other and leads_in(reaches, piece, one) and leads_in(reaches, piece, other) {
        has_loop(power, feed)
      }
    }
  } by {
    close_loop(power, reaches, feed, [one, piece, other])
  }
}

proof fn loops_are_meetings(power: [List<Size>], reaches: [Reach?], feed: Size) {
  require is_layered(power, reaches, feed)

  claim has_loop(power, feed) == any piece in 0..power.size {
    are_connected(power, feed, piece) and is_meeting(power, reaches, piece)
  }

  prove every ring: Ring {
    if is_loop(power, ring.pieces) and are_connected(power, feed, ring.pieces[0]) {
      any piece in 0..power.size {
        are_connected(power, feed, piece) and is_meeting(power, reaches, piece)
      }
    }
  } by {
    loop_has_meeting(power, reaches, feed, ring.pieces)
  }

  prove every piece in 0..power.size {
    if are_connected(power, feed, piece) and is_meeting(power, reaches, piece) {
      has_loop(power, feed)
    }
  } by {
    meeting_has_loop(power, reaches, feed, piece)
  }
}

// By induction on the length of the way.
proof fn wired_is_found(
  pieces: [Piece],
  power: [List<Size>],
  reaches: [Reach?],
  feed: Size,
  steps: Int,
) {
  require are_traced(pieces, power, reaches), feed < pieces.size, pieces[feed].part is :feed(_)

  claim every piece in 0..reaches.size {
    if wiring.is_wired(power, feed, piece, steps) { reaches[piece] is not none }
  }

  if steps > 0 {
    wired_is_found(pieces, power, reaches, feed, steps - 1)
    prove every back in 0..reaches.size {
      every piece in 0..reaches.size {
        if reaches[back] is not none and any neighbor in power[back] { neighbor == piece } {
          reaches[piece] is not none
        }
      }
    } by {
      if reaches[back] is some(reach) {
        prove wiring.is_wired(power, reach.feed, piece, reach.steps + 1)
      }
    }
  }
}

proof fn lone_feed_is_layered(drawn: Sketch, power: [List<Size>], reaches: [Reach?], feed: Size) {
  require are_traced(drawn.pieces, power, reaches)
  require is_feed(drawn.pieces, feed), not has_other_feed(drawn, power, feed)

  claim is_layered(power, reaches, feed)

  prove every piece in 0..power.size {
    every steps: stretches.Steps {
      if wiring.is_wired(power, feed, piece, steps.count) { reaches[piece] is not none }
    }
  } by {
    wired_is_found(drawn.pieces, power, reaches, feed, steps.count)
  }

  prove every piece in 0..power.size {
    if are_connected(power, feed, piece) { reaches[piece] is some(reach) and reach.feed == feed }
  } by {
    if reaches[piece] is some(reach) {
      stretches.connect_back(power, reach.feed, piece)
      stretches.connect_through(power, feed, piece, reach.feed)
    }
  }

  prove every piece in 0..power.size {
    every neighbor in power[piece] {
      if are_connected(power, feed, piece) {
        are_connected(power, feed, neighbor)
          and neighbor != piece
          and power[piece].count_of(neighbor) == 1
      }
    }
  } by {
    stretches.connect(power, piece, neighbor, stretches.Steps { count: 1 })
    stretches.connect_through(power, feed, piece, neighbor)
  }

  prove wiring.is_wired(power, feed, feed, 0) and depth(reaches, feed) == 0
  prove every piece in 0..power.size {
    if are_connected(power, feed, piece) and piece != feed {
      depth(reaches, piece) > 0
        and any neighbor in power[piece] { depth(reaches, neighbor) < depth(reaches, piece) }
    }
  } by {
    prove any neighbor in power[piece] {
      wiring.is_wired(power, feed, neighbor, depth(reaches, piece) - 1)
    }
  }
}

proof fn stretch_is_whole(drawn: Sketch, power: [List<Size>], stretch: Stretch) {
  require stretches.is_stretch(drawn.pieces, power, stretch)

  claim every piece in stretch.pieces {
    piece < drawn.pieces.size and are_connected(power, stretch.first_feed, piece)
  }

  claim every piece in 0..drawn.pieces.size {
    if are_connected(power, stretch.first_feed, piece) { stretch.pieces.has(piece) }
  }

  claim stretch.pieces.sum(piece => draw_at(drawn, piece))
    == worst_case(drawn, power, stretch.first_feed)
}
