// Finds the nearest feed to every piece, along the power wiring.
import ./sketch { Piece }
import ./wiring { Links }

// A feed, and how many steps of wiring away it is.
pub data Reach { feed: Size, steps: Size }

spec fn can_power(pieces: [Piece], power: [List<Size>], feed: Int, piece: Int, steps: Int) -> Bool {
  0 <= feed < pieces.size
    and pieces[feed].part is :feed(_)
    and wiring.is_wired(power, feed, piece, steps)
}

// A feed was found, and it's nearer than this one, or as near and no later in the drawing.
spec fn is_as_good(found: Reach?, feed: Int, steps: Int) -> Bool {
  found is some(reach) and (reach.steps < steps or (reach.steps == steps and reach.feed <= feed))
}

// Each feed that was found is really wired to its piece, at that distance.
pub spec fn are_real(pieces: [Piece], power: [List<Size>], found: [Reach?]) -> Bool {
  every piece in 0..found.size {
    if found[piece] is some(reach) { can_power(pieces, power, reach.feed, piece, reach.steps) }
  }
}

// No way from any feed is better than what was found. So a piece with none is wired to no feed.
pub spec fn are_best(pieces: [Piece], power: [List<Size>], found: [Reach?]) -> Bool {
  every piece in 0..found.size {
    every feed in 0..pieces.size {
      every steps: Int {
        if can_power(pieces, power, feed, piece, steps) { is_as_good(found[piece], feed, steps) }
      }
    }
  }
}

// Searches outward from all the feeds at once. They start in reading order, so the first offer that
// a piece gets is its best, and it's queued only once.
pub fn feeds(pieces: [Piece], power: Links) -> List<Reach?> {
  require power.size == pieces.size

  claim result.size == pieces.size
  claim are_real(pieces, power, result)
  claim are_best(pieces, power, result)
  claim terminates

  var found: List<Reach?> = List.filled(pieces.size, none), queue = List<Size>()
  for index, piece in pieces {
    invariant every other in 0..found.size { found[other] is none or queue.has(other) }

    if piece.part is :feed(_) {
      found[index] = Reach { feed: index, steps: 0 }
      queue.push(index)
    }
  }

  var done: Size = 0
  while done < queue.size {
    decreases (unfound(found), total_steps(found), total_feeds(found), queue.size - done)
    invariant are_real(pieces, power, found) and has_feeds(pieces, found)

    // Only a piece that's still queued can have a better feed to offer. So once the queue is empty,
    // the search is settled.
    invariant every other in 0..found.size {
      is_passed_on(power, found, other) or queue[done..].has(other)
    }

    here = queue[done]
    done += 1
    reach = found[here] else panic("a piece is queued once it has a feed")
    offer = Reach { feed: reach.feed, steps: reach.steps + 1 }
    spec before = found
    spec queued = queue.size
    for index, neighbor in power[here] {
      invariant has_improved(before, found) or (found == before and queue.size == queued)
      invariant found.size == pieces.size and done <= queue.size and found[here] == reach
      invariant every other in 0..found.size {
        other == here or is_passed_on(power, found, other) or queue[done..].has(other)
      }

      invariant every earlier in power[here][..index] {
        earlier < found.size and is_as_good(found[earlier], offer.feed, offer.steps)
      }

      if found[neighbor] is some(held) and (held.steps, held.feed) <= (offer.steps, offer.feed) {
        continue
      }

      found[neighbor] = offer
      queue.push(neighbor)
    }
  }

  proof settled_is_best(pieces, power, found)
  found
}

// The search ends, since a piece is only queued when it gets a first, nearer or earlier feed.
spec fn has_improved(before: [Reach?], after: [Reach?]) -> Bool {
  (unfound(after), total_steps(after), total_feeds(after))
    < (unfound(before), total_steps(before), total_feeds(before))
}

spec fn unfound(found: [Reach?]) -> Int { found.count(reach => reach is none) }
spec fn total_steps(found: [Reach?]) -> Int { found.sum(reach => reach?.steps else 0) }
spec fn total_feeds(found: [Reach?]) -> Int { found.sum(reach => reach?.feed else 0) }

// Each feed has found itself.
spec fn has_feeds(pieces: [Piece], found: [Reach?]) -> Bool {
  pieces.size <= found.size and every feed in 0..pieces.size {
    if pieces[feed].part is :feed(_) { is_as_good(found[feed], feed, 0) }
  }
}

// None of a piece's neighbors would do better by way of it.
spec fn is_passed_on(power: [List<Size>], found: [Reach?], piece: Int) -> Bool {
  if not (0 <= piece < found.size and piece < power.size) { return false }
  reach = found[piece] else return true
  every neighbor in power[piece] {
    neighbor < found.size and is_as_good(found[neighbor], reach.feed, reach.steps + 1)
  }
}

spec fn is_settled(pieces: [Piece], power: [List<Size>], found: [Reach?]) -> Bool {
  found.size == power.size
    and has_feeds(pieces, found)
    and every piece in 0..found.size { is_passed_on(power, found, piece) }
}

proof fn settled_is_best(pieces: [Piece], power: [List<Size>], found: [Reach?]) {
  require is_settled(pieces, power, found)

  claim are_best(pieces, power, found)

  prove every piece in 0..found.size {
    every feed in 0..pieces.size {
      every steps: Int {
        if can_power(pieces, power, feed, piece, steps) { is_as_good(found[piece], feed, steps) }
      }
    }
  } by {
    no_way_is_better(pieces, power, found, feed, steps)
  }
}

// By induction on the length of the way.
proof fn no_way_is_better(
  pieces: [Piece],
  power: [List<Size>],
  found: [Reach?],
  feed: Int,
  steps: Int,
) {
  require is_settled(pieces, power, found)

  claim every piece in 0..found.size {
    if can_power(pieces, power, feed, piece, steps) { is_as_good(found[piece], feed, steps) }
  }

  if steps > 0 { no_way_is_better(pieces, power, found, feed, steps - 1) }
}
