// Divides the power wiring into stretches, each of which is connected and touches no other.
part proofs/stretches

import graph { UnionFind }
import ./sketch { Piece }
import ./wiring { Links }

// Unlike an Int, this has no upper limit.
pub spec data Steps { count: Int }

pub spec fn are_connected(power: [List<Size>], one: Int, other: Int) -> Bool {
  any steps: Steps { wiring.is_wired(power, one, other, steps.count) }
}

// Two pieces have the same label just when the wiring connects them.
pub spec fn are_labels(power: [List<Size>], labels: [Size]) -> Bool {
  labels.size == power.size and every one in 0..power.size {
    every other in 0..power.size {
      (labels[one] == labels[other]) == are_connected(power, one, other)
    }
  }
}

// Labels each piece with the first piece of its stretch.
pub fn label(pieces: [Piece], power: Links) -> List<Size> {
  proved require wiring.are_links(pieces, :power, power)

  claim are_labels(power, result)

  proof wiring.links_are_mutual(pieces, power)
  var sets = UnionFind.new()
  for piece, neighbors in power {
    for done, neighbor in neighbors {
      invariant are_real(power, roots(sets, power.size))
      invariant are_merged(power[..piece], roots(sets, power.size))
      invariant every earlier in neighbors[..done] {
        is_merged(roots(sets, power.size), piece, earlier)
      }

      spec before = roots(sets, power.size)
      _ = sets.union(piece, neighbor)
      proof merge_is_real(power, before, roots(sets, power.size), piece, neighbor)
    }
  }

  found = sets.labels(pieces.size)
  proof merged_are_labels(power, found)
  found
}
