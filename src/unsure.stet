// Finds the wiring where the estimate can't be relied on, since the power has more than one way to
// go, and one of them could carry too much.
import ./current { Rating }
import ./nearest { Reach }
import ./sketch { Piece, Sketch }
import ./source { Place }
import ./stretches
import ./wiring { Links }

// A stretch of power wiring: its first feed, all of its lamps' ratings and its lowest limit.
pub data Warning { feed: Size, place: Place, microamps: i128, limit: Rating }

pub fn find(drawn: Sketch, power: Links, found: [Reach?]) -> List<Warning> {
  labels = stretches.label(drawn.pieces, power)
  members = by_label(labels)
  var warnings = List<Warning>(), seen = Set<Size>()
  for index, piece in drawn.pieces {
    if piece.part is not :feed(_) or seen.has(labels[index]) { continue }
    seen.add(labels[index])
    if judge(drawn, power, found, index, members[labels[index]]) is some(warning) {
      warnings.push(warning)
    }
  }

  warnings
}

// Lists the pieces that have each label.
fn by_label(labels: [Size]) -> List<List<Size>> {
  var members = List.filled(labels.size, List<Size>())
  for piece, label in labels { members[label].push(piece) }
  members
}

fn judge(drawn: Sketch, power: Links, found: [Reach?], feed: Size, stretch: [Size]) -> Warning? {
  limit = try stretch.filter_map(piece => drawn.settings(piece).limit).min()
  microamps = stretch.sum(piece => i128(rating_of(drawn.pieces[piece])))
  if microamps <= limit { return none }

  has_other_feed = stretch.any(piece => piece != feed and drawn.pieces[piece].part is :feed(_))
  if not (has_other_feed or stretch.any(piece => has_two_ways_in(power, found, piece))) {
    return none
  }

  Warning { feed, place: drawn.pieces[feed].place, microamps, limit }
}

fn rating_of(piece: Piece) -> Rating {
  if piece.part is :lamp(kind) { kind.rating } else { 0 }
}

// With one feed and no loop, just one of a piece's neighbors leads back toward the feed. But the
// farthest piece of a loop has two that are no farther than itself.
fn has_two_ways_in(power: Links, found: [Reach?], piece: Size) -> Bool {
  reach = found[piece] else return false
  power[piece].count(neighbor => found[neighbor] is some(near) and near.steps <= reach.steps) >= 2
}
