// Tells the field agent what's wrong with each cell, and what to do about it.

must only panic explicitly

import ../protocol { Millivolts }
import ./cells { Cell, Fault, Reading, Wire, dead_below }
import ./charging
import ./settings { Limits }

pub type Diagnosis =
  | good
  | dead
  | weak  // It's well below the typical cell.
  | flat  // It's under its lower limit, but the typical cell isn't much better.
  | high  // It's well above the typical cell.
  | overcharged
  | unmeasured(Fault)

Diagnosis is Shown {
  fn text(self) -> Text {
    match self {
      :good => "good"
      :dead => "dead cell: replace it"
      :weak => "weak cell: replace it if balancing doesn't bring it level"
      :flat => "run flat, with the rest of the battery: it needs a supervised recharge"
      :high => "ahead of the other cells: suspect it if it also runs down first"
      :overcharged => "overcharged: check that the charger has stopped"
      :unmeasured(fault) => describe_fault(fault)
    }
  }
}

fn describe_fault(fault: Fault) -> Text {
  match fault {
    :not_scanned => "not measured yet"
    :no_answer => "no answer from its monitor chip: check the data cable and the chip's power"
    :not_paused => "not measured, since a resistor in the chain may be on"
    :stuck_resistor => "its resistor is stuck on, and is draining it: replace the board"
    :obscured => "can't be judged yet: check its chip's plug and sense wires"
    :unsteady => "unsteady: if this keeps coming back, check both of its sense wires"
    :bad_wire(negative, :sound | :unknown) => describe_wire(negative, "negative")
    :bad_wire(:sound | :unknown, positive) => describe_wire(positive, "positive")
    :bad_wire(negative, positive) =>
      "{describe_wire(negative, "negative")}, and {describe_wire(positive, "positive")}"
  }
}

fn describe_wire(wire: Wire, terminal: Str) -> Text {
  "{wire.name} sense wire at its {terminal} terminal"
}

pub fn diagnose(all_cells: [Cell], limits: Limits) -> List<Diagnosis> {
  claim result.size == all_cells.size

  // A cell is judged exactly when it has a valid reading. Otherwise the agent is told the fault.
  claim every i in 0..all_cells.size {
    match all_cells[i].reading {
      :valid(_) => result[i] is not :unmeasured(_)
      :invalid(fault) => result[i] == :unmeasured(fault)
    }
  }

  // A cell whose reading stops the charger is never called good.
  claim every i in 0..all_cells.size {
    if result[i] is :good { charging.is_within_limits(all_cells[i], limits) }
  }

  typical = typical_voltage(all_cells)
  all_cells.map(cell => diagnose_cell(cell.reading, typical, limits))
}

// The median of the living cells, or the higher of the middle two. It's none if there are none.
fn typical_voltage(all_cells: [Cell]) -> Millivolts? {
  var voltages = List<Millivolts>()
  for cell in all_cells {
    if cell.reading is :valid(millivolts) and millivolts >= dead_below { voltages.push(millivolts) }
  }

  voltages.sort_by_int(it => it)
  try voltages.get(voltages.size / 2)
}

fn diagnose_cell(reading: Reading, typical: Millivolts?, limits: Limits) -> Diagnosis {
  match reading {
    :invalid(fault) => :unmeasured(fault)
    :valid(it) if it < dead_below => :dead
    :valid(it) if it > limits.highest => :overcharged
    :valid(it) if typical is some(middle) and middle - it > limits.tolerance => :weak
    :valid(it) if it < limits.lowest => :flat
    :valid(it) if typical is some(middle) and it - middle > limits.tolerance => :high
    :valid(_) => :good
  }
}
