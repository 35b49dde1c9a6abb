// Takes the steps of the `drop` command, from tracing the power to judging the estimate.
import ./drops { Drops }
import ./estimate { Estimate }
import ./layout { Lamp }
import ./loads { Loads }
import ./power_circuit { PowerCircuit }
import ./sketch { Sketch }
import ./unsure { Warning }
import ./ways { Ways }

pub data DropCheck { loads: Loads, drops: Drops, warnings: List<Warning> }

pub fn DropCheck.of(drawn: Sketch, lamps: [Lamp]) -> DropCheck {
  proved require layout.are_all_lamps(drawn.pieces, lamps)

  claim if Estimate.of failed _ { fails }

  // Each step is given this sketch and what the proved steps before it returned, and the result is
  // what they found.
  claim if succeeds {
    last PowerCircuit.of(drawn) returned circuit
      and last Loads.of(drawn, lamps, circuit) returned totals
      and last unsure.find(drawn, circuit) returned warnings
      and last Ways.of(circuit) returned paths
      and last Estimate.of(drawn, lamps, paths) returned estimated
      and last Drops.of(drawn, lamps, paths, totals, estimated) returned judged
      and result == DropCheck { loads: totals, drops: judged, warnings }
  }

  // Nothing that's found is left out of the result.
  claim if succeeds {
    every Loads.of returned totals { totals == result.loads }
  }

  claim if succeeds {
    every Drops.of returned judged { judged == result.drops }
  }

  circuit = PowerCircuit.of(drawn)
  totals = Loads.of(drawn, lamps, circuit)
  warnings = unsure.find(drawn, circuit)
  paths = Ways.of(circuit)

  // The circuit is large, and using it no further lets it be freed before the estimate is made.
  estimated = Estimate.of(drawn, lamps, paths)
  judged = Drops.of(drawn, lamps, paths, totals, estimated)
  DropCheck { loads: totals, drops: judged, warnings }
}

// A warning doesn't fail the check.
pub fn DropCheck.is_sound(self) -> Bool { @loads.is_sound() and @drops.is_sound() }
