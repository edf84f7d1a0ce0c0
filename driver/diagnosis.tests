// Returns the diagnoses of just the cells that were measured.
fn beside_unmeasured(
  voltages: [Millivolts],
  unmeasured: Size,
  gap: Gap? = none,
) -> List<Diagnosis> {
  all_cells = voltages.map(it => Cell { chip: 0, channel: 0, reading: :valid(it) })
    + List.filled(unmeasured, Cell { chip: 0, channel: 0, reading: :invalid(:no_answer) })
  gaps = List.filled(all_cells.size, gap)
  found = diagnose(all_cells, gaps, Limits { lowest: 2500, highest: 3650, drain_above: 3400 })
  found[..voltages.size]
}

fn of_voltages(voltages: [Millivolts]) -> List<Diagnosis> { beside_unmeasured(voltages, 0) }

test of_voltages {
  [3300]                   => [:good]
  [3150, 3300, 3300, 3450] => [:good, :good, :good, :good]
  [3149, 3300, 3300, 3451] => [:weak, :good, :good, :high]
  [3300, 2000, 3300]       => [:good, :weak, :good]
  [3300, 3000]             => [:good, :weak]
  [2400, 2499, 2500]       => [:flat, :flat, :good]
  [2400, 1500, 2400]       => [:flat, :weak, :flat]
  [3650, 3651, 3600]       => [:good, :overcharged, :good]
  [499, 500, 3300, 3300]   => [:dead, :weak, :good, :good]
  [0, 0, 0, 3300]          => [:dead, :dead, :dead, :good]
  [0]                      => [:dead]
}

test beside_unmeasured {
  [3149, 3300, 3451], 2 => [:weak, :good, :high]
  [3149, 3300, 3451], 3 => [:doubtful, :good, :doubtful]
  [3150, 3300, 3450], 3 => [:good, :good, :good]
  [2500, 3300, 3650], 9 => [:doubtful, :good, :doubtful]
  [2499, 3300, 3651], 9 => [:weak, :good, :overcharged]
  [2400, 2450], 2       => [:flat, :flat]
  [0, 3000, 3300], 2    => [:dead, :weak, :good]
  [0, 3000, 3300], 3    => [:dead, :doubtful, :good]
}

fn when_worn(voltages: [Millivolts], unmeasured: Size) -> List<Diagnosis> {
  beside_unmeasured(voltages, unmeasured, gap: 200)
}

test when_worn {
  [3149, 3300, 3451], 0 => [:worn, :worn, :worn]
  [3149, 3300, 3451], 3 => [:worn, :worn, :worn]
  [2400, 1500, 2400], 0 => [:flat, :worn, :flat]
  [499, 3300, 3651], 0  => [:dead, :worn, :overcharged]
}

fn wire_advice(negative: Wire, positive: Wire) -> Text {
  "{Diagnosis.unmeasured(:bad_wire(negative, positive))}"
}

test wire_advice {
  :broken, :sound => "broken sense wire at its negative terminal"
  :sound, :loose  => "loose sense wire at its positive terminal"
  :loose, :broken => "loose sense wire at its negative terminal, and broken sense wire at its positive terminal"
}

fn advice(diagnosis: Diagnosis) -> Text { "{diagnosis}" }

// The agent acts on these words, so a mix-up would get the wrong part replaced.
test "each diagnosis is worded as what it is" {
  expect advice(:good) == "good"
  expect advice(:dead) == "dead cell: replace it"
  expect advice(:weak).starts_with("weak cell")
  expect advice(:flat).starts_with("run flat")
  expect advice(:high).starts_with("ahead of the other cells")
  expect advice(:doubtful).starts_with("differs from the few cells")
  expect advice(:worn) == "worn cell: it ran down well before the others, so replace it"
  expect advice(:overcharged).starts_with("overcharged")
  expect advice(:unmeasured(:not_scanned)) == "not measured yet"
  expect advice(:unmeasured(:no_answer)).contains("data cable")
  expect advice(:unmeasured(:not_paused)).contains("may be on")
  expect advice(:unmeasured(:stuck_resistor)).contains("replace the board")
  expect advice(:unmeasured(:obscured)).contains("plug")
  expect advice(:unmeasured(:unsteady)).starts_with("unsteady")
}
