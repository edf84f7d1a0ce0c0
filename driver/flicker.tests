const lifepo4: Limits = Limits { lowest: 2500, highest: 3650, drain_above: 3400 }

fn reconciled(first: Millivolts, second: Millivolts) -> Reading {
  reconcile(first, second, lifepo4)
}

test reconciled {
  3300, 3650 => :valid(3300)
  3700, 3651 => :valid(3700)
  3626, 3651 => :valid(3651)
  3651, 3626 => :valid(3651)
  3625, 3651 => :invalid(:unsteady)
  3651, 3625 => :invalid(:unsteady)
  2500, 2499 => :valid(2499)
  2499, 2500 => :valid(2499)
  2525, 2499 => :invalid(:unsteady)
}
