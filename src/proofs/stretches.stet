// Why merging the two ends of every link gives the connected stretches.
part of stretches

spec fn roots(sets: UnionFind, size: Int) -> [Int] {
  range_list(0, size).map(piece => sets.smallest_in_set(piece))
}

spec fn is_merged(labels: [Size], one: Int, other: Int) -> Bool {
  0 <= one < labels.size and 0 <= other < labels.size and labels[one] == labels[other]
}

// Only pieces that are connected have been merged.
spec fn merge_only_connected(power: [List<Size>], labels: [Size]) -> Bool {
  every one in 0..labels.size {
    every other in 0..labels.size {
      if labels[one] == labels[other] { are_connected(power, one, other) }
    }
  }
}

// Each piece has been merged with its neighbors.
spec fn are_merged(power: [List<Size>], labels: [Size]) -> Bool {
  every piece, neighbors in power {
    every neighbor in neighbors { is_merged(labels, piece, neighbor) }
  }
}

proof fn ways_add_up(power: [List<Size>], from: Int, middle: Int, first: Int, second: Int) {
  require wiring.is_wired(power, from, middle, first)

  claim every to in 0..power.size {
    if wiring.is_wired(power, middle, to, second) {
      wiring.is_wired(power, from, to, first + second)
    }
  }

  if second > 0 { ways_add_up(power, from, middle, first, second - 1) }
}

pub proof fn connect(power: [List<Size>], from: Int, to: Int, steps: Steps) {
  require wiring.is_wired(power, from, to, steps.count)

  claim are_connected(power, from, to)
}

pub proof fn connect_through(power: [List<Size>], from: Int, middle: Int, to: Int) {
  require are_connected(power, from, middle), are_connected(power, middle, to), 0 <= to < power.size

  claim are_connected(power, from, to)

  prove every first: Steps {
    every second: Steps {
      if wiring.is_wired(power, from, middle, first.count)
          and wiring.is_wired(power, middle, to, second.count) {
        are_connected(power, from, to)
      }
    }
  } by {
    ways_add_up(power, from, middle, first.count, second.count)
  }
}

// By induction on the length of the way.
proof fn way_reverses(power: [List<Size>], from: Int, steps: Int) {
  require wiring.are_mutual(power), 0 <= from < power.size

  claim every to in 0..power.size {
    if wiring.is_wired(power, from, to, steps) { wiring.is_wired(power, to, from, steps) }
  }

  if steps > 0 {
    way_reverses(power, from, steps - 1)
    prove every back in 0..power.size {
      every to in power[back] {
        if wiring.is_wired(power, from, back, steps - 1) { wiring.is_wired(power, to, from, steps) }
      }
    } by {
      ways_add_up(power, to, back, 1, steps - 1)
    }
  }
}

pub proof fn connect_back(power: [List<Size>], from: Int, to: Int) {
  require wiring.are_mutual(power), 0 <= from < power.size, 0 <= to < power.size
  require are_connected(power, from, to)

  claim are_connected(power, to, from)

  prove every steps: Steps {
    if wiring.is_wired(power, from, to, steps.count) { are_connected(power, to, from) }
  } by {
    way_reverses(power, from, steps.count)
  }
}

// Two pieces that are newly merged are connected by way of the link, in one direction or the other.
proof fn merged_are_connected(
  power: [List<Size>],
  before: [Size],
  after: [Size],
  piece: Size,
  neighbor: Size,
) {
  require before.size == power.size, after.size == power.size, piece < power.size
  require wiring.are_mutual(power), power[piece].has(neighbor), merge_only_connected(power, before)
  require every one in 0..after.size {
    every other in 0..after.size {
      if is_merged(after, one, other) {
        is_merged(before, one, other)
          or (is_merged(before, one, piece) and is_merged(before, neighbor, other))
          or (is_merged(before, one, neighbor) and is_merged(before, piece, other))
      }
    }
  }

  claim merge_only_connected(power, after)

  prove every one in 0..after.size {
    every other in 0..after.size {
      if is_merged(after, one, other) and not is_merged(before, one, other) {
        are_connected(power, one, other)
      }
    }
  } by {
    (near, far) = if before[one] == before[piece] { (piece, neighbor) } else { (neighbor, piece) }
    prove wiring.is_wired(power, near, near, 0)
    connect(power, near, far, Steps { count: 1 })
    connect_through(power, one, near, far)
    connect_through(power, one, far, other)
  }
}

proof fn merged_are_labels(power: [List<Size>], labels: [Size]) {
  require labels.size == power.size, merge_only_connected(power, labels), are_merged(power, labels)

  claim are_labels(power, labels)

  prove every one in 0..power.size {
    every other in 0..power.size {
      every steps: Steps {
        if wiring.is_wired(power, one, other, steps.count) { labels[one] == labels[other] }
      }
    }
  } by {
    way_keeps_label(power, labels, one, steps.count)
  }
}

// By induction on the length of the way.
proof fn way_keeps_label(power: [List<Size>], labels: [Size], from: Int, steps: Int) {
  require labels.size == power.size, are_merged(power, labels), 0 <= from < power.size

  claim every to in 0..power.size {
    if wiring.is_wired(power, from, to, steps) { labels[from] == labels[to] }
  }

  if steps > 0 { way_keeps_label(power, labels, from, steps - 1) }
}

// A label leads to the stretch whose first feed has it, or to none if there's no such stretch.
spec fn are_indexed(labels: [Size], listed: [Stretch], index_by_label: [Size?]) -> Bool {
  (every index, stretch in listed {
    stretch.first_feed < labels.size
      and labels[stretch.first_feed] < index_by_label.size
      and index_by_label[labels[stretch.first_feed]] == index
  })
    and every each, entry in index_by_label {
      if entry is some(index) {
        index < listed.size and labels[listed[index].first_feed] == each
      }
    }
}

// A stretch has only one first feed.
pub proof fn first_feeds_are_listed(pieces: [Piece], power: [List<Size>], listed: [Stretch]) {
  require power.size == pieces.size, wiring.are_mutual(power), are_stretches(pieces, power, listed)

  claim every feed in 0..pieces.size {
    if is_first_feed(pieces, power, feed) {
      any stretch in listed { stretch.first_feed == feed }
    }
  } by {
    if listed.first_where(each => are_connected(power, each.first_feed, feed)) is some(stretch) {
      connect_back(power, stretch.first_feed, feed)
    }
  }
}
