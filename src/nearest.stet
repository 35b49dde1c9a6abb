// Finds the nearest feed to every piece, along the power wiring.
import ./sketch { Piece }
import ./wiring { Links }

// A feed, and how many steps of wiring away it is.
pub data Reach { feed: Size, steps: Size }

spec fn can_power(pieces: [Piece], power: [List<Size>], feed: Int, piece: Int, steps: Int) -> Bool {
  0 <= feed < pieces.size
    and pieces[feed].part is :feed(_)
    and wiring.is_wired(power, feed, piece, steps)
}

// A feed was found, and it's nearer than this one, or as near and no later in the drawing.
spec fn is_as_good(held: Reach?, feed: Int, steps: Int) -> Bool {
  held is some(reach) and (reach.steps < steps or (reach.steps == steps and reach.feed <= feed))
}

// Each feed that was found is really wired to its piece, at that distance.
pub spec fn are_wired_to_feeds(pieces: [Piece], power: [List<Size>], reaches: [Reach?]) -> Bool {
  every piece in 0..reaches.size {
    if reaches[piece] is some(reach) { can_power(pieces, power, reach.feed, piece, reach.steps) }
  }
}

// No way from any feed is better than what was found. So a piece with none is wired to no feed.
pub spec fn are_best(pieces: [Piece], power: [List<Size>], reaches: [Reach?]) -> Bool {
  every piece in 0..reaches.size {
    every feed in 0..pieces.size {
      every steps: Int {
        if can_power(pieces, power, feed, piece, steps) { is_as_good(reaches[piece], feed, steps) }
      }
    }
  }
}

// Searches outward from all the feeds at once. They start in reading order, so the first offer that
// a piece gets is its best, and it's queued only once.
pub fn feeds(pieces: [Piece], power: Links) -> List<Reach?> {
  require power.size == pieces.size

  claim result.size == pieces.size
  claim are_wired_to_feeds(pieces, power, result)
  claim are_best(pieces, power, result)
  claim terminates

  var reaches: List<Reach?> = List.filled(pieces.size, none), queue = List<Size>()
  for index, piece in pieces {
    invariant every other in 0..reaches.size { reaches[other] is none or queue.has(other) }

    if piece.part is :feed(_) {
      reaches[index] = Reach { feed: index, steps: 0 }
      queue.push(index)
    }
  }

  var done: Size = 0
  while done < queue.size {
    decreases (
      unreached_count(reaches),
      sum_of_steps(reaches),
      sum_of_feed_indexes(reaches),
      queue.size - done,
    )
    invariant are_wired_to_feeds(pieces, power, reaches) and has_feeds(pieces, reaches)

    // Only a piece that's still queued can have a better feed to offer. So once the queue is empty,
    // the search is settled.
    invariant every other in 0..reaches.size {
      is_passed_on(power, reaches, other) or queue[done..].has(other)
    }

    here = queue[done]
    done += 1
    reach = reaches[here] else panic("a piece is queued once it has a feed")
    offer = Reach { feed: reach.feed, steps: reach.steps + 1 }
    spec before = reaches
    spec queued = queue.size
    for index, neighbor in power[here] {
      invariant has_improved(before, reaches) or (reaches == before and queue.size == queued)
      invariant reaches.size == pieces.size and done <= queue.size and reaches[here] == reach
      invariant every other in 0..reaches.size {
        other == here or is_passed_on(power, reaches, other) or queue[done..].has(other)
      }

      invariant every earlier in power[here][..index] {
        earlier < reaches.size and is_as_good(reaches[earlier], offer.feed, offer.steps)
      }

      if reaches[neighbor] is some(held) and (held.steps, held.feed) <= (offer.steps, offer.feed) {
        continue
      }

      reaches[neighbor] = offer
      queue.push(neighbor)
    }
  }

  proof settled_is_best(pieces, power, reaches)
  reaches
}

// The search ends, since a piece is only queued when it gets a first, nearer or earlier feed.
spec fn has_improved(before: [Reach?], after: [Reach?]) -> Bool {
  (unreached_count(after), sum_of_steps(after), sum_of_feed_indexes(after))
    < (unreached_count(before), sum_of_steps(before), sum_of_feed_indexes(before))
}

spec fn unreached_count(reaches: [Reach?]) -> Int { reaches.count(reach => reach is none) }
spec fn sum_of_steps(reaches: [Reach?]) -> Int { reaches.sum(reach => reach?.steps else 0) }
spec fn sum_of_feed_indexes(reaches: [Reach?]) -> Int { reaches.sum(reach => reach?.feed else 0) }

// Each feed has found itself.
spec fn has_feeds(pieces: [Piece], reaches: [Reach?]) -> Bool {
  pieces.size <= reaches.size and every feed in 0..pieces.size {
    if pieces[feed].part is :feed(_) { is_as_good(reaches[feed], feed, 0) }
  }
}

// None of a piece's neighbors would do better by way of it.
spec fn is_passed_on(power: [List<Size>], reaches: [Reach?], piece: Int) -> Bool {
  if not (0 <= piece < reaches.size and piece < power.size) { return false }
  reach = reaches[piece] else return true
  every neighbor in power[piece] {
    neighbor < reaches.size and is_as_good(reaches[neighbor], reach.feed, reach.steps + 1)
  }
}

spec fn is_settled(pieces: [Piece], power: [List<Size>], reaches: [Reach?]) -> Bool {
  reaches.size == power.size
    and has_feeds(pieces, reaches)
    and every piece in 0..reaches.size { is_passed_on(power, reaches, piece) }
}

proof fn settled_is_best(pieces: [Piece], power: [List<Size>], reaches: [Reach?]) {
  require is_settled(pieces, power, reaches)

  claim are_best(pieces, power, reaches)

  prove every piece in 0..reaches.size {
    every feed in 0..pieces.size {
      every steps: Int {
        if can_power(pieces, power, feed, piece, steps) { is_as_good(reaches[piece], feed, steps) }
      }
    }
  } by {
    no_way_is_better(pieces, power, reaches, feed, steps)
  }
}

// By induction on the length of the way.
proof fn no_way_is_better(
  pieces: [Piece],
  power: [List<Size>],
  reaches: [Reach?],
  feed: Int,
  steps: Int,
) {
  require is_settled(pieces, power, reaches)

  claim every piece in 0..reaches.size {
    if can_power(pieces, power, feed, piece, steps) { is_as_good(reaches[piece], feed, steps) }
  }

  if steps > 0 { no_way_is_better(pieces, power, reaches, feed, steps - 1) }
}
