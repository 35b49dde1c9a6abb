import ./helpers { sketch_with }
import ./power_circuit { PowerCircuit }

fn readings(settings: [Str], rows: [Str]) -> List<Reading> {
  drawn = sketch.parse(sketch_with(settings, rows))
  paths = Ways.of(PowerCircuit.of(drawn))
  Estimate.of(drawn, layout.Layout.of(drawn).lamps(), paths).readings.filter_map(reading => reading)
}

// Lists the powered lamps' voltages in reading order. Each lamp adds an ohm, and A gives 5 V.
fn voltages(setting: Str, rows: [Str]) -> Text {
  readings(["volts A 5V", "volts o 4V 6V", "resistance o 1ohm", setting], rows)
    .map(reading => units.voltage_text(reading.voltage()))
    .join(", ")
}

test "each character drops the voltage by the current of all the lamps beyond it" {
  expect voltages("", ["CA-oooo"]) == "4.760 V, 4.580 V, 4.460 V, 4.400 V"
}

test "lamps on different branches share just the feed's lead" {
  expect voltages("resistance A 2ohm", ["CoAoo"]) == "4.580 V, 4.520 V, 4.460 V"
}

test "a crossing has its own resistance, and not that of the cable that it looks like" {
  expect voltages("resistance # 1ohm", ["CA-#-o"]) == "4.880 V"
  expect voltages("resistance -| 1ohm", ["CA-#-o"]) == "4.820 V"
}

test "a lamp starts from its own supply's voltage, and an unpowered one has none" {
  expect voltages("volts B 12V", ["CAo~o~oB"]) == "4.940 V, 11.940 V"
}

test "a lamp is low if it's under its least by any amount" {
  (lead, is_low) = each(("resistance A 0ohm", false), ("resistance A 0.001mohm", true))
  found = readings(["volts A 5V", "volts o 4.94V 5V", "resistance o 1ohm", lead], ["CAo"])
  expect found[0].is_low() == is_low and not found[0].is_high()
}

test "a lamp is high by its supply's voltage, so it can be low too" {
  found = readings(["volts A 5.001V", "volts o 0V 5V", "resistance o 100ohm"], ["CAo"])
  expect found[0].is_low() and found[0].is_high()
}

fn refusal(settings: [Str], rows: [Str]) -> Text { helpers.refusal(() => readings(settings, rows)) }

test "the first lamp or feed that lacks a setting is refused, whether or not it's powered" {
  rows: [Str] = ["Co~A"]
  expect refusal([], rows) == "31:2: 'o' has no volts, so add a line like 'volts o 4.5V 5.5V'"
  expect refusal(["volts o 4V 6V"], rows)
    == "31:2: 'o' has no resistance, so add a line like 'resistance o 15mohm'"
  expect refusal(["volts o 4V 6V", "resistance o 0ohm"], rows)
    == "31:4: 'A' has no volts, so add a line like 'volts A 5V'"
  expect refusal(["volts o 4V 6V", "resistance o 0ohm", "volts A 0V"], rows) == "accepted"
}
