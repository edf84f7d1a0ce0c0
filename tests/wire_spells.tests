// Has wires fail and recover, to see what the service record says of them.

import cellchain { NotInLayout, ServiceRecord }
import cellchain/simulator { Battery, Wire }
import ./trials { Flicker, Trial }

// Returns whether charging is allowed.
fn Trial.scan_with(edit self, chip: Size, number: Size, wire: Wire) -> Bool {
  @rig.battery.chips[chip].wires[number] = wire
  @scan()
}

fn Trial.wire_texts(self) -> List<Text> { @monitor.service_record().wires.map(it => "{it}") }

fn after_two_spells() -> Trial {
  var trial = Trial(Battery([4, 4], 3300.0))
  for wire in [Wire.loose(3000.0), :loose(3000.0), :sound] { _ = trial.scan_with(1, 2, wire) }
  expect trial.bad_wires() == [(1, 2, 1, :loose)]
  _ = trial.scan_with(1, 2, :broken)
  trial.rig.battery.cut_after = 1
  _ = trial.scan()
  trial.rig.battery.cut_after = none
  _ = trial.scan()
  expect trial.scan_with(1, 2, :sound)
  trial
}

test "a wire that comes and goes is remembered, and a cut cable doesn't end its spell" {
  trial = after_two_spells()
  expect trial.monitor.diagnose().all(it => it is :good)
  expect trial.worn() == [] and trial.bad_wires() == [(1, 2, 2, :broken)]
  expect trial.wire_texts() == [
    "chip 1's wire 2, at cell 5's positive terminal and cell 6's negative: 2 spells, broken at its worst",
  ]
}

test "a wire keeps the worst that it has been, even within one spell" {
  var trial = Trial(Battery([4], 3300.0))
  for wire in [Wire.loose(3000.0), :broken, :loose(3000.0)] { _ = trial.scan_with(0, 1, wire) }
  expect trial.bad_wires() == [(0, 1, 1, :broken)]
}

test "where two chips meet, a reading on one doesn't end a spell on the other" {
  var trial = Trial(Battery([4, 3], 3300.0))
  for (chip, number) in [(1, 0), (0, 4)] {
    for wire in [Wire.broken, :broken, :sound] { _ = trial.scan_with(chip, number, wire) }
  }

  expect trial.wire_texts() == [
    "chip 0's wire 4, at cell 3's positive terminal: 1 spell, broken at its worst",
    "chip 1's wire 0, at cell 4's negative terminal: 1 spell, broken at its worst",
  ]
}

test "a wire that's open for too short a time to be named has no spell" {
  var trial = Trial(Battery([4], 3300.0))
  _ = trial.scan(Flicker { wire: 2, conversion: each(0..4) })
  expect trial.bad_wires() == []
}

test "the record's text has a line for each entry" {
  expect "{ServiceRecord {}}" == "no worn cells or bad wires on record"
  var trial = trials.with_worn_cell()
  _ = trial.scan_with(0, 0, :loose(3000.0))
  expect "{trial.monitor.service_record()}".lines() == [
    "cell 2 is worn: it ran down to 151 mV below the median cell",
    "chip 0's wire 0, at cell 0's negative terminal: 1 spell, loose at its worst",
  ]
}

test "a wire that's reported as mended leaves the record, and one that isn't there is refused" {
  var trial = after_two_spells()
  for (chip, wire) in [(1, 5), (1, -1), (0, 7), (2, 0), (-1, 2), (1, Int.max_value())] {
    expect trial.monitor.report_wire_mended(chip, wire) fails NotInLayout {}
  }

  expect trial.bad_wires() == [(1, 2, 2, :broken)]
  trial.monitor.report_wire_mended(chip: 1, wire: 2)
  expect trial.monitor.service_record() == ServiceRecord {}
}

test "a report ends just that wire's spell, and it's counted afresh if it's still bad" {
  var trial = after_two_spells()
  _ = trial.scan_with(0, 4, :broken)
  _ = trial.scan_with(1, 2, :loose(3000.0))
  trial.monitor.report_wire_mended(chip: 1, wire: 2)
  expect trial.bad_wires() == [(0, 4, 1, :broken)]
  _ = trial.scan()
  expect trial.bad_wires() == [(0, 4, 1, :broken), (1, 2, 1, :loose)]
}
