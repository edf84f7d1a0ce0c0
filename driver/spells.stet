// Counts the spells for which each sense wire has been loose or broken.

must only panic explicitly

import ./cells { Cell, Wire }

const most_spells = 65_535

pub type SpellCount = Int where 1 <= it <= most_spells

// What's known of a wire that has had a spell.
pub data Spells { count: SpellCount, worst: Wire, is_ongoing: Bool } where worst.is_bad()

// `wires` is in order of chip and wire. Each chip has one more wire than it has cells.
pub fn note_scan(edit wires: [Spells?], all_cells: [Cell]) {
  require every cell in all_cells { cell.chip < wires.size - all_cells.size }

  for at, cell in all_cells {
    :invalid(:bad_wire(negative, positive)) = cell.reading else continue
    note_grade(edit wires[at + cell.chip], negative)
    note_grade(edit wires[at + cell.chip + 1], positive)
  }

  // Only a valid reading shows that a wire is sound. Any other fault may be hiding this one.
  for at, cell in all_cells {
    if cell.reading is :invalid(_) { continue }
    end_spell(edit wires[at + cell.chip])
    end_spell(edit wires[at + cell.chip + 1])
  }
}

fn note_grade(edit wire: Spells?, grade: Wire) {
  if not grade.is_bad() { return }
  wire = match wire {
    none => Spells { count: 1, worst: grade, is_ongoing: true }
    some(earlier) => Spells {
      count: if earlier.is_ongoing { earlier.count } else { min(earlier.count + 1, most_spells) },
      worst: if grade is :broken { grade } else { earlier.worst },
      is_ongoing: true,
    }
  }
}

fn end_spell(edit wire: Spells?) {
  if edit wire is some(spells) { spells.is_ongoing = false }
}
