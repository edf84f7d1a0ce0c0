// Gives a simulated battery's cells the voltages that a test lists, in millivolts.

import cellchain/simulator { Battery, Cell }

pub fn set_voltages(edit cells: [Cell], voltages: [Int]) {
  for at, millivolts in voltages { cells[at].millivolts = F64(millivolts) }
}

pub fn one_chip(voltages: [Int]) -> Battery {
  var battery = Battery([voltages.size], 0.0)
  set_voltages(edit battery.cells, voltages)
  battery
}
