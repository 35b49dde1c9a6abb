// Why the total is the same for the drawing, its lamps, their feeds and those feeds' supplies.
part of loads

proof fn lamps_add_up(pieces: [Piece], lamps: [Lamp]) {
  require layout.are_all_lamps(pieces, lamps)

  claim lamps.sum(lamp => lamp.kind.rating) == pieces.sum(piece => draw_of(piece))

  first_lamps_add_up(pieces, lamps, pieces.size)
}

proof fn first_lamps_add_up(pieces: [Piece], lamps: [Lamp], end: Int) {
  require layout.are_all_lamps(pieces, lamps), 0 <= end <= pieces.size

  claim lamps.sum(lamp => if lamp.piece < end { lamp.kind.rating } else { 0 })
    == pieces[..end].sum(piece => draw_of(piece))

  if end > 0 {
    first_lamps_add_up(pieces, lamps, end - 1)
    one_more_piece(lamps, end - 1, draw_of(pieces[end - 1]))
  }
}

proof fn one_more_piece(lamps: [Lamp], piece: Int, rating: Int) {
  require every lamp in lamps {
    if lamp.piece == piece { lamp.kind.rating == rating }
  }

  claim lamps.sum(lamp => if lamp.piece < piece + 1 { lamp.kind.rating } else { 0 })
    == lamps.sum(lamp => if lamp.piece < piece { lamp.kind.rating } else { 0 })
      + rating * lamps.count(lamp => lamp.piece == piece)

  if lamps.size > 0 { one_more_piece(lamps[..lamps.size - 1], piece, rating) }
}

spec fn is_unpowered(reaches: [Reach?], lamp: Lamp) -> Bool {
  lamp.piece < reaches.size and reaches[lamp.piece] is none
}

proof fn feeds_add_up(pieces: [Piece], reaches: [Reach?], lamps: [Lamp], feeds: [FeedLoad]) {
  require every lamp in lamps { lamp.piece < reaches.size }
  require every each in reaches {
    if each is some(reach) {
      reach.feed < pieces.size and pieces[reach.feed].part is :feed(_)
    }
  }

  require feeds.map(feed => Int(feed.piece)) == feed_pieces(pieces)
  require every feed in feeds { is_totaled(pieces, reaches, lamps, feed) }

  claim feeds.sum(feed => feed.microamps)
      + lamps.filter(lamp => is_unpowered(reaches, lamp)).sum(lamp => lamp.kind.rating)
    == lamps.sum(lamp => lamp.kind.rating)

  prove every lamp in lamps {
    feeds.count(feed => is_charged_to(reaches, lamp, feed.piece))
      == Int(reaches[lamp.piece] is not none)
  } by {
    if reaches[lamp.piece] is some(reach) {
      lists_feed_once(pieces, reach.feed)
      prove feeds.count(feed => feed.piece == reach.feed)
        == feeds.map(feed => Int(feed.piece)).count(piece => piece == reach.feed)
    }
  }

  groups_add_up(
    feeds,
    feed => feed.microamps,
    lamps,
    lamp => lamp.kind.rating,
    (feed, lamp) => is_charged_to(reaches, lamp, feed.piece),
    lamp => is_unpowered(reaches, lamp),
  )
}

proof fn lists_feed_once(pieces: [Piece], feed: Int) {
  claim feed_pieces(pieces).count(piece => piece == feed)
    == Int(0 <= feed < pieces.size and pieces[feed].part is :feed(_))

  if pieces.size > 0 { lists_feed_once(pieces[..pieces.size - 1], feed) }
}

proof fn supplies_add_up(drawn: Sketch, feeds: [FeedLoad], supplies: [SupplyLoad]) {
  require every feed in feeds {
    feed.piece < drawn.pieces.size
      and drawn.pieces[feed.piece].part is :feed(supply)
      and feed.supply == supply.name
  }

  require supplies.map(load => load.supply) == drawn.supplies
  require every load in supplies {
    load.microamps
      == feeds.filter(feed => feed.supply == load.supply.name).sum(feed => feed.microamps)
  }

  claim every feed in feeds { supplies.count(load => load.supply.name == feed.supply) == 1 }
  claim supplies.sum(load => load.microamps) == feeds.sum(feed => feed.microamps)

  groups_add_up(
    supplies,
    load => load.microamps,
    feeds,
    feed => feed.microamps,
    (load, feed) => feed.supply == load.supply.name,
    _ => false,
  )
}

// If each item is either in one group or left out, the groups' totals lack only what's left out.
proof fn groups_add_up<Group: Exact, Item: Exact>(
  groups: [Group],
  total_of: fn(Group) -> Int,
  items: [Item],
  amount: fn(Item) -> Int,
  has: fn(Group, Item) -> Bool,
  is_left_out: fn(Item) -> Bool,
) {
  require every group in groups {
    total_of(group) == items.filter(item => has(group, item)).sum(amount)
  }

  require every item in items {
    groups.count(group => has(group, item)) == Int(not is_left_out(item))
  }

  claim groups.sum(total_of) + items.filter(is_left_out).sum(amount) == items.sum(amount)

  sum_same(groups, total_of, group => items.filter(item => has(group, item)).sum(amount))
  count_by_item(groups, items, amount, has)
  sum_same(
    items,
    item => amount(item) * groups.count(group => has(group, item)),
    item => if is_left_out(item) { 0 } else { amount(item) },
  )
}

// Adding up the groups counts each item once for each group that has it.
proof fn count_by_item<Group: Exact, Item: Exact>(
  groups: [Group],
  items: [Item],
  amount: fn(Item) -> Int,
  has: fn(Group, Item) -> Bool,
) {
  claim groups.sum(group => items.filter(item => has(group, item)).sum(amount))
    == items.sum(item => amount(item) * groups.count(group => has(group, item)))

  if groups.size > 0 { count_by_item(groups[..groups.size - 1], items, amount, has) }
}
