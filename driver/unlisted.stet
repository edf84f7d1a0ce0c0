// Notices cells that the Monitor wasn't told of. Nothing watches those, so they stop all charging
// and draining.

part of cellchain

// An unused channel is wired to its neighbor, so one that reads more than this has a cell on it.
const most_on_unused_channel = 500

// One answer from beyond the last chip may have been stray bytes, so it only counts until the next
// scan.
fn Monitor.trusts_layout(self) -> Bool { not @has_unlisted_cells and @link.extra_chip is :unheard }

fn Monitor.note_unlisted_cells(edit self, has_measured: Bool) {
  if @link.extra_chip is :heard_twice or (has_measured and @has_cell_on_unused_channel()) {
    @has_unlisted_cells = true
  }
}

// A cell with a broken wire can read nothing in a plain conversion. It shows once the inputs are
// pulled up, since the chip's supply comes from the top of all its cells.
fn Monitor.has_cell_on_unused_channel(self) -> Bool {
  reads_past_last_cell(@samples, @link.cells_per_chip)
    or reads_past_last_cell(@tester.pulled_up, @link.cells_per_chip)
}

fn reads_past_last_cell(samples: [Sample?], cells_per_chip: [CellCount]) -> Bool {
  require samples.size == cells_per_chip.size

  for chip, cell_count in cells_per_chip {
    sample = samples[chip] else continue
    if sample.millivolts[cell_count..].any(it => it > most_on_unused_channel) { return true }
  }

  false
}
