// Counts the spells for which each sense wire has been loose or broken.

must only panic explicitly

import ./cells { Cell, Wire }

const most_spells = 65_535

pub type SpellCount = Int where 1 <= it <= most_spells

// What's known of a wire that has had a spell.
pub data Spells { count: SpellCount, worst: Wire, is_ongoing: Bool } where worst.is_bad()

// Where a wire is in a list of spells, given how many of the battery's cells are below it. The list
// is in order of chip and wire, and each chip has one more wire than it has cells.
pub fn place_of(chip: Size, cells_below: Size) -> Int { cells_below + chip }

pub fn note_scan(edit wires: [Spells?], all_cells: [Cell]) {
  require every cell in all_cells { cell.chip < wires.size - all_cells.size }
  claim follows_rules(old wires, wires, all_cells)
  claim never allocates

  for at, cell in all_cells {
    invariant has_noted(old wires, wires, faults: all_cells[..at], readings: [])

    :invalid(:bad_wire(negative, positive)) = cell.reading else continue
    note_grade(edit wires[place_of(cell.chip, cells_below: at)], negative)
    note_grade(edit wires[place_of(cell.chip, cells_below: at + 1)], positive)
  }

  // Only a valid reading shows that a wire is sound. Any other fault may be hiding this one.
  for at, cell in all_cells {
    invariant has_noted(old wires, wires, faults: all_cells, readings: all_cells[..at])

    if cell.reading is :invalid(_) { continue }
    end_spell(edit wires[place_of(cell.chip, cells_below: at)])
    end_spell(edit wires[place_of(cell.chip, cells_below: at + 1)])
  }
}

fn note_grade(edit wire: Spells?, grade: Wire) {
  if not grade.is_bad() { return }
  wire = match wire {
    none => Spells { count: 1, worst: grade, is_ongoing: true }
    some(earlier) => Spells {
      count: if earlier.is_ongoing { earlier.count } else { min(earlier.count + 1, most_spells) },
      worst: if grade is :broken { grade } else { earlier.worst },
      is_ongoing: true,
    }
  }
}

fn end_spell(edit wire: Spells?) {
  if edit wire is some(spells) { spells.is_ongoing = false }
}

// What a scan does to each wire's spells.
pub spec fn follows_rules(earlier: [Spells?], later: [Spells?], all_cells: [Cell]) -> Bool {
  has_noted(earlier, later, faults: all_cells, readings: all_cells)
}

spec fn has_noted(earlier: [Spells?], later: [Spells?], faults: [Cell], readings: [Cell]) -> Bool {
  earlier.size == later.size and every wire, was in earlier {
    is_broken = is_named(wire, :broken, faults)
    is_bad = is_broken or is_named(wire, :loose, faults)
    begins = is_bad and not is_in_spell(was)
    count_of(later[wire]) == min(count_of(was) + Int(begins), 65_535)
      and has_been_broken(later[wire]) == (has_been_broken(was) or is_broken)
      and is_in_spell(later[wire])
        == ((is_in_spell(was) or begins) and not serves_valid_reading(wire, readings))
  }
}

pub spec fn forgets_nothing(earlier: [Spells?], later: [Spells?]) -> Bool {
  earlier.size == later.size and every wire, was in earlier {
    count_of(later[wire]) >= count_of(was)
      and (has_been_broken(later[wire]) or not has_been_broken(was))
  }
}

spec fn count_of(wire: Spells?) -> Int { wire?.count else 0 }
spec fn has_been_broken(wire: Spells?) -> Bool { wire?.worst is some(:broken) }
spec fn is_in_spell(wire: Spells?) -> Bool { wire?.is_ongoing else false }

spec fn is_named(wire: Int, grade: Wire, all_cells: [Cell]) -> Bool {
  any at, cell in all_cells {
    cell.reading is :invalid(:bad_wire(negative, positive))
      and ((wire == at + cell.chip and negative == grade)
        or (wire == at + cell.chip + 1 and positive == grade))
  }
}

spec fn serves_valid_reading(wire: Int, all_cells: [Cell]) -> Bool {
  any at, cell in all_cells {
    cell.reading is :valid(_) and at + cell.chip <= wire <= at + cell.chip + 1
  }
}
