// Takes the steps of the `drop` command, from tracing the power to judging the estimate.
import ./drops { Drops }
import ./estimate { Estimate }
import ./layout { Lamp }
import ./loads { Loads }
import ./power_circuit { PowerCircuit }
import ./sketch { Sketch }
import ./unsure { Warning }
import ./ways { Ways }

pub data DropCheck { loads: Loads, drops: Drops, warnings: List<Warning> }

pub fn DropCheck.of(drawn: Sketch, lamps: [Lamp]) -> DropCheck {
  proved require layout.are_all_lamps(drawn.pieces, lamps)

  claim if Estimate.of failed _ { fails }

  // Each step is given this sketch and what the proved steps before it returned, and the result is
  // what they found.
  claim if succeeds {
    last PowerCircuit.of(drawn) returned circuit
      and last Loads.of(drawn, lamps, circuit) returned totals
      and last Ways.of(circuit) returned paths
      and last Estimate.of(drawn, lamps, paths) returned estimated
      and last Drops.of(drawn, lamps, circuit, totals, estimated) returned judged
      and last unsure.find(drawn, circuit) returned warnings
      and result == DropCheck { loads: totals, drops: judged, warnings }
  }

  // Nothing that's found is left out of the result.
  claim if succeeds {
    every Loads.of returned totals { totals == result.loads }
  }

  claim if succeeds {
    every Drops.of returned judged { judged == result.drops }
  }

  circuit = PowerCircuit.of(drawn)
  totals = Loads.of(drawn, lamps, circuit)
  estimated = Estimate.of(drawn, lamps, Ways.of(circuit))
  judged = Drops.of(drawn, lamps, circuit, totals, estimated)
  DropCheck { loads: totals, drops: judged, warnings: unsure.find(drawn, circuit) }
}

// A warning doesn't fail the check.
pub fn DropCheck.is_sound(self) -> Bool { @loads.is_sound() and @drops.is_sound() }
