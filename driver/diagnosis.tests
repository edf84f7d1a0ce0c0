fn of_voltages(voltages: [Millivolts]) -> List<Diagnosis> {
  all_cells = voltages.map(it => Cell { chip: 0, channel: 0, reading: :valid(it) })
  diagnose(all_cells, Limits { lowest: 2500, highest: 3650, drain_above: 3400 })
}

test of_voltages {
  [3300]                   => [:good]
  [3150, 3300, 3300, 3450] => [:good, :good, :good, :good]
  [3149, 3300, 3300, 3451] => [:weak, :good, :good, :high]
  [3300, 2000, 3300]       => [:good, :weak, :good]
  [3300, 3000]             => [:good, :weak]
  [2400, 2499, 2500]       => [:flat, :flat, :good]
  [2400, 1500, 2400]       => [:flat, :weak, :flat]
  [3650, 3651, 3600]       => [:good, :overcharged, :good]
  [499, 500, 3300, 3300]   => [:dead, :weak, :good, :good]
  [0, 0, 0, 3300]          => [:dead, :dead, :dead, :good]
  [0]                      => [:dead]
}

fn wire_advice(negative: Wire, positive: Wire) -> Text {
  "{Diagnosis.unmeasured(:bad_wire(negative, positive))}"
}

test wire_advice {
  :broken, :sound => "broken sense wire at its negative terminal"
  :sound, :loose  => "loose sense wire at its positive terminal"
  :loose, :broken => "loose sense wire at its negative terminal, and broken sense wire at its positive terminal"
}

fn advice(diagnosis: Diagnosis) -> Text { "{diagnosis}" }

// The agent acts on these words, so a mix-up would get the wrong part replaced.
test "each diagnosis is worded as what it is" {
  expect advice(:good) == "good"
  expect advice(:dead) == "dead cell: replace it"
  expect advice(:weak).starts_with("weak cell")
  expect advice(:flat).starts_with("run flat")
  expect advice(:high).starts_with("ahead of the other cells")
  expect advice(:overcharged).starts_with("overcharged")
  expect advice(:unmeasured(:not_scanned)) == "not measured yet"
  expect advice(:unmeasured(:no_answer)).contains("data cable")
  expect advice(:unmeasured(:not_paused)).contains("may be on")
  expect advice(:unmeasured(:stuck_resistor)).contains("replace the board")
  expect advice(:unmeasured(:obscured)).contains("plug")
  expect advice(:unmeasured(:unsteady)).starts_with("unsteady")
}
