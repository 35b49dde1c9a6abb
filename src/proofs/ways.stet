// Why stepping back gives each piece's way, and one pass inward gives each piece's current.
part of ways

spec fn steps_to(reaches: [Reach?], piece: Size) -> Size {
  if piece < reaches.size and reaches[piece] is some(reach) { reach.steps } else { 0 }
}

// `back` has the same feed as `piece`, and is one step nearer to it.
spec fn is_nearer(reaches: [Reach?], piece: Size, back: Size) -> Bool {
  piece < reaches.size
    and back < reaches.size
    and reaches[piece] is some(far)
    and reaches[back] is some(near)
    and near.feed == far.feed
    and near.steps + 1 == far.steps
}

spec fn lead_to_feeds(reaches: [Reach?], previous: [Size?]) -> Bool {
  previous.size == reaches.size and every piece: Size {
    if piece < reaches.size and previous[piece] is some(back) { is_nearer(reaches, piece, back) }
  }
}

spec fn is_step_back(power: [List<Size>], reaches: [Reach?], piece: Size, step: Size?) -> Bool {
  piece < power.size
    and (if step is some(back) { power[piece].has(back) and is_nearer(reaches, piece, back) })
    and every neighbor in power[piece] {
      if is_nearer(reaches, piece, neighbor) { step is some(back) and back <= neighbor }
    }
}

spec fn is_inward(previous: [Size?], inward: [Size]) -> Bool {
  (every piece: Size { inward.has(piece) == (piece < previous.size) })
    and (every piece in inward { piece < previous.size })
    and every later in 0..inward.size {
      every earlier in 0..later {
        inward[earlier] != inward[later] and previous[inward[later]] != inward[earlier]
      }
    }
}

proof fn sorted_is_inward(reaches: [Reach?], previous: [Size?], unsorted: [Size], inward: [Size]) {
  require lead_to_feeds(reaches, previous), is_permutation(inward, unsorted)
  require unsorted.size == reaches.size, every index, piece in unsorted { piece == index }
  require every later in 0..inward.size {
    every earlier in 0..later {
      steps_to(reaches, inward[earlier]) >= steps_to(reaches, inward[later])
    }
  }

  claim is_inward(previous, inward)
}

// If the neighbor had a better feed, so would the piece.
proof fn keeps_feed(
  pieces: [Piece],
  power: [List<Size>],
  reaches: [Reach?],
  piece: Size,
  reach: Reach,
) {
  require are_traced(pieces, power, reaches), piece < reaches.size, reaches[piece] == reach

  claim every neighbor in power[piece] {
    wiring.is_wired(power, reach.feed, neighbor, reach.steps - 1)
      == is_nearer(reaches, piece, neighbor)
  } by {
    prove if reaches[neighbor] is some(near) {
      wiring.is_wired(power, near.feed, piece, near.steps + 1)
    }
  }

  claim if reach.steps > 0 {
    any neighbor in power[piece] {
      wiring.is_wired(power, reach.feed, neighbor, reach.steps - 1)
    }
  }
}

proof fn steps_make_way(pieces: [Piece], power: [List<Size>], paths: Ways, piece: Size) {
  require are_traced(pieces, power, paths.nearest), piece < paths.nearest.size
  require every each in 0..paths.nearest.size {
    is_step_back(power, paths.nearest, each, paths.previous[each])
  }

  decreases steps_to(paths.nearest, piece)
  claim if paths.nearest[piece] is some(reach) { is_way(power, reach, piece, paths.way(piece)) }

  if paths.nearest[piece] is some(reach) {
    keeps_feed(pieces, power, paths.nearest, piece, reach)
    if paths.previous[piece] is some(back) { steps_make_way(pieces, power, paths, back) }
  }
}

// A current has come from one piece to the other, once the `done` pieces have passed theirs back.
spec fn Ways.has_come(self, done: [Size], from: Size, to: Size) -> Bool {
  decreases steps_to(@nearest, from)

  if from >= @nearest.size or @nearest[from] is none { return false }
  from == to or (done.has(from) and @previous[from] is some(back) and @has_come(done, back, to))
}

spec fn Ways.gathered(self, lamps: [Lamp], done: [Size], piece: Size) -> Int {
  lamps.sum(lamp => if @has_come(done, lamp.piece, piece) { lamp.kind.rating } else { 0 })
}

// What had come to the next piece comes to its previous one, for the first time, and no further.
proof fn one_lamp_passes(paths: Ways, done: [Size], next: Size, from: Size, to: Size) {
  require next < paths.nearest.size, not done.has(next)
  require if paths.previous[next] is some(back) { not done.has(back) }

  decreases steps_to(paths.nearest, from)
  claim Int(paths.has_come(done + [next], from, to))
    == Int(paths.has_come(done, from, to))
      + Int(paths.previous[next] == to and paths.has_come(done, from, next))

  if from < paths.nearest.size and paths.previous[from] is some(back) {
    one_lamp_passes(paths, done, next, back, to)
  }
}

proof fn one_more_passes(paths: Ways, lamps: [Lamp], count: Size, to: Size) {
  require count < paths.inward.size

  claim paths.gathered(lamps, paths.inward[..count + 1], to)
    == paths.gathered(lamps, paths.inward[..count], to)
      + if paths.previous[paths.inward[count]] == to {
        paths.gathered(lamps, paths.inward[..count], paths.inward[count])
      } else {
        0
      }

  if lamps.last() is some(lamp) {
    one_more_passes(paths, lamps[..lamps.size - 1], count, to)
    one_lamp_passes(paths, paths.inward[..count], paths.inward[count], lamp.piece, to)
  }
}

proof fn comes_all_the_way(paths: Ways, from: Size, to: Size) {
  decreases steps_to(paths.nearest, from)
  claim paths.has_come(paths.inward, from, to) == paths.way(from).has(to)

  if from < paths.nearest.size and paths.previous[from] is some(back) {
    comes_all_the_way(paths, back, to)
  }
}

proof fn all_is_gathered(paths: Ways, lamps: [Lamp], piece: Size) {
  claim paths.gathered(lamps, paths.inward, piece) == paths.carried(lamps, piece)

  prove every lamp in lamps {
    paths.has_come(paths.inward, lamp.piece, piece) == paths.way(lamp.piece).has(piece)
  } by {
    comes_all_the_way(paths, lamp.piece, piece)
  }
}
