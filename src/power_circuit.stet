// A drawing's power wiring. It's traced once, and every check of the power works from the result.
import ./nearest { Reach }
import ./sketch { Piece, Sketch }
import ./stretches { Stretch }
import ./wiring { Links }

pub type PowerCircuit {
  pub readonly links: Links,
  pub readonly nearest: List<Reach?>,     // for each piece
  pub readonly stretches: List<Stretch>,  // those that have a feed
  pub readonly pieces: ProofOnly<List<Piece>>,
}
  claim are_traced(@pieces, @links, @nearest)
  claim stretches.are_stretches(@pieces, @links, @stretches)

// These are the drawing's power links, and each piece's nearest feed along them.
pub spec fn are_traced(pieces: [Piece], power: [List<Size>], reaches: [Reach?]) -> Bool {
  reaches.size == pieces.size
    and wiring.are_links(pieces, :power, power)
    and wiring.are_mutual(power)
    and nearest.are_wired_to_feeds(pieces, power, reaches)
    and nearest.are_best(pieces, power, reaches)
}

pub fn PowerCircuit.of(drawn: Sketch) -> PowerCircuit {
  claim result.pieces == drawn.pieces

  links = wiring.links(drawn.pieces, :power)
  fed = stretches.find(drawn.pieces, links)
  reaches = nearest.feeds(drawn.pieces, links)
  PowerCircuit { links, nearest: reaches, stretches: fed, pieces: proof_only(drawn.pieces) }
}
