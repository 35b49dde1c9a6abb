// Why a lamp's loss is the same whether it's added up by piece or by lamp.
part of estimate

proof fn total_is_loss(
  drawn: Sketch,
  lamps: [Lamp],
  paths: Ways,
  across: [big.Integer],
  end: Size,
) {
  require across.size == paths.nearest.size
  require every piece in 0..across.size {
    across[piece].value() == resistance_at(drawn, piece) * paths.carried(lamps, piece)
  }

  claim paths.total(across, end) == loss_by_piece(drawn, lamps, paths, paths.way(end))
}

proof fn losses_agree(drawn: Sketch, lamps: [Lamp], paths: Ways, way: [Size]) {
  claim loss_by_piece(drawn, lamps, paths, way) == loss_by_lamp(drawn, lamps, paths, way)

  if way.size > 0 {
    losses_agree(drawn, lamps, paths, way[..way.size - 1])
    last_piece_adds(drawn, lamps, paths, way)
  }
}

proof fn last_piece_adds(drawn: Sketch, lamps: [Lamp], paths: Ways, way: [Size]) {
  require way.size > 0

  claim loss_by_lamp(drawn, lamps, paths, way)
    == loss_by_lamp(drawn, lamps, paths, way[..way.size - 1])
      + resistance_at(drawn, way[way.size - 1]) * paths.carried(lamps, way[way.size - 1])

  if lamps.size > 0 { last_piece_adds(drawn, lamps[..lamps.size - 1], paths, way) }
}
