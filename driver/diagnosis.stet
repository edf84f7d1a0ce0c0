// Tells the field agent what's wrong with each cell, and what to do about it.

must only panic explicitly

import ../protocol { Millivolts }
import ./cells { Cell, Fault, Reading, Wire, dead_below }
import ./charging
import ./median
import ./settings { Limits }
import ./wear { Gap }

pub type Diagnosis =
  | good
  | dead
  | weak      // It's well below the median cell.
  | flat      // It's under its lower limit, but the median cell isn't much better.
  | high      // It's well above the median cell.
  | doubtful  // It's within its limits, and would be weak or high, but too few cells were measured.
  | worn      // The service record lists it, and it would be good, weak, high or doubtful.
  | overcharged
  | unmeasured(Fault)

Diagnosis is Shown {
  fn text(self) -> Text {
    match self {
      :good => "good"
      :dead => "dead cell: replace it"
      :weak => "weak cell: replace it if balancing doesn't bring it level"
      :flat => "run flat, with the rest of the battery: it needs a supervised recharge"
      :high => "ahead of the other cells: suspect it if it also runs down first"
      :doubtful =>
        "differs from the few cells that were measured: mend the other faults, and scan again"
      :worn => "worn cell: it ran down well before the others, so replace it"
      :overcharged => "overcharged: check that the charger has stopped"
      :unmeasured(fault) => describe_fault(fault)
    }
  }
}

fn describe_fault(fault: Fault) -> Text {
  match fault {
    :not_scanned => "not measured yet"
    :no_answer => "no answer from its monitor chip: check the data cable and the chip's power"
    :not_paused => "not measured, since a resistor in the chain may be on"
    :stuck_resistor => "its resistor is stuck on, and is draining it: replace the board"
    :obscured => "can't be judged yet: check its chip's plug and sense wires"
    :unsteady => "unsteady: if this keeps coming back, check both of its sense wires"
    :bad_wire(negative, :sound | :unknown) => describe_wire(negative, "negative")
    :bad_wire(:sound | :unknown, positive) => describe_wire(positive, "positive")
    :bad_wire(negative, positive) =>
      "{describe_wire(negative, "negative")}, and {describe_wire(positive, "positive")}"
  }
}

fn describe_wire(wire: Wire, terminal: Str) -> Text {
  "{wire.name} sense wire at its {terminal} terminal"
}

pub fn diagnose(all_cells: [Cell], gaps: [Gap?], limits: Limits) -> List<Diagnosis> {
  require gaps.size == all_cells.size
  claim judges_valid_readings(result, all_cells)
  claim calls_no_bad_cell_good(result, all_cells, limits)
  claim blames_no_cell_on_a_few(result, all_cells, limits)
  claim fits_voltages(result, all_cells, limits)
  claim fits_record(result, gaps)

  median_voltage = living_median(all_cells)
  measured = all_cells.count(cell => cell.reading is :valid(_))
  are_few_measured = measured <= all_cells.size / 2
  List.filled_by(all_cells.size, at => {
    found = diagnose_cell(all_cells[at].reading, median_voltage, are_few_measured, limits)
    if gaps[at] is not none and found is :good | :weak | :high | :doubtful { :worn } else { found }
  })
}

// The median of the living cells, or the higher of the middle two. It's none if there are none.
fn living_median(all_cells: [Cell]) -> Millivolts? {
  claim (result is none) == living_voltages(all_cells).is_empty()
  claim if result is some(middle) { middle == median_by_sorting(all_cells) }

  var voltages = List<Millivolts>()
  voltages.reserve(all_cells.size)
  for at, cell in all_cells {
    invariant voltages == living_voltages(all_cells[..at])

    if cell.reading is :valid(millivolts) and millivolts >= dead_below { voltages.push(millivolts) }
  }

  if voltages.is_empty() { none } else { median.find(voltages) }
}

fn diagnose_cell(
  reading: Reading,
  median_voltage: Millivolts?,
  are_few_measured: Bool,
  limits: Limits,
) -> Diagnosis {
  match reading {
    :invalid(fault) => :unmeasured(fault)
    :valid(it) if it < dead_below => :dead
    :valid(it) if it > limits.highest => :overcharged
    :valid(it)
      if are_few_measured and it >= limits.lowest and stands_out(it, median_voltage, limits) =>
        :doubtful
    :valid(it) if median_voltage is some(middle) and middle - it > limits.tolerance => :weak
    :valid(it) if it < limits.lowest => :flat
    :valid(it) if median_voltage is some(middle) and it - middle > limits.tolerance => :high
    :valid(_) => :good
  }
}

fn stands_out(millivolts: Millivolts, median_voltage: Millivolts?, limits: Limits) -> Bool {
  median_voltage is some(middle) and (millivolts - middle).abs() > limits.tolerance
}

// A cell is judged exactly when it has a valid reading. Otherwise the agent is told the fault.
pub spec fn judges_valid_readings(found: [Diagnosis], all_cells: [Cell]) -> Bool {
  found.size == all_cells.size and every i in 0..all_cells.size {
    match all_cells[i].reading {
      :valid(_) => found[i] is not :unmeasured(_)
      :invalid(fault) => found[i] == :unmeasured(fault)
    }
  }
}

// A cell whose reading stops the charger is never called good.
pub spec fn calls_no_bad_cell_good(found: [Diagnosis], all_cells: [Cell], limits: Limits) -> Bool {
  found.size == all_cells.size and every i in 0..all_cells.size {
    if found[i] is :good { charging.is_within_limits(all_cells[i], limits) }
  }
}

// A cell within its limits is never called weak or high unless most of the cells were measured.
pub spec fn blames_no_cell_on_a_few(found: [Diagnosis], all_cells: [Cell], limits: Limits) -> Bool {
  found.size == all_cells.size and every i in 0..all_cells.size {
    if found[i] is :weak | :high and charging.is_within_limits(all_cells[i], limits) {
      were_most_measured(all_cells)
    }
  }
}

spec fn were_most_measured(all_cells: [Cell]) -> Bool {
  2 * all_cells.count(cell => cell.reading is :valid(_)) > all_cells.size
}

// Each diagnosis means what README.md's table says.
pub spec fn fits_voltages(found: [Diagnosis], all_cells: [Cell], limits: Limits) -> Bool {
  found.size == all_cells.size and every i in 0..all_cells.size {
    if all_cells[i].reading is :valid(millivolts) {
      fits_voltage(found[i], millivolts, median_by_sorting(all_cells), limits)
        and (found[i] is not :doubtful or not were_most_measured(all_cells))
    }
  }
}

spec fn fits_voltage(found: Diagnosis, millivolts: Int, middle: Int, limits: Limits) -> Bool {
  is_ordinary = dead_below <= millivolts <= limits.highest
  is_within_limits = is_ordinary and millivolts >= limits.lowest
  lead = millivolts - middle
  match found {
    :good => is_within_limits and -limits.tolerance <= lead <= limits.tolerance
    :weak => is_ordinary and lead < -limits.tolerance
    :high => is_within_limits and lead > limits.tolerance
    :doubtful => is_within_limits and (lead < -limits.tolerance or lead > limits.tolerance)
    :worn => is_within_limits or (is_ordinary and lead < -limits.tolerance)
    :dead => millivolts < dead_below
    :flat => is_ordinary and millivolts < limits.lowest and lead >= -limits.tolerance
    :overcharged => millivolts >= dead_below and millivolts > limits.highest
    :unmeasured(_) => false
  }
}

// Only a cell in the service record is called worn, and no milder word is used for one that is.
pub spec fn fits_record(found: [Diagnosis], gaps: [Gap?]) -> Bool {
  found.size == gaps.size and every i in 0..gaps.size {
    if gaps[i] is none {
      found[i] is not :worn
    } else {
      found[i] is :worn | :dead | :flat | :overcharged | :unmeasured(_)
    }
  }
}

spec fn median_by_sorting(all_cells: [Cell]) -> Int {
  voltages = living_voltages(all_cells).sorted()
  voltages.get(voltages.size / 2) else 0
}

spec fn living_voltages(all_cells: [Cell]) -> [Millivolts] {
  all_cells.flat_map(cell => if cell.reading is :valid(it) and it >= dead_below {
    [it]
  } else {
    []
  })
}
