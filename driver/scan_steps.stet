// The steps of `Monitor.scan`. Its claims are the ones that importers rely on. Each step claims its
// own share of them, since the proof is too long to be found reliably if it has to look inside all
// three.

part of cellchain

// Turns every resistor off, and lets the wires recover. If that fails, it returns false, and no
// cell has a valid reading.
fn Monitor.pause_draining(edit self) -> Bool {
  claim result or @cells.all(cell => cell.reading is :invalid(_))
  claim Bus.transfer.calls.size <= 6 and switches.sent_no_drain()
  claim (@link.extra_chip is not :unheard) == replies.has_heard(@link.chips.size)

  has_timed_out = Bus.now() >= @quiet_at
  if not is_quiet(@link.pause(), has_timed_out) {
    @record_failed_pause(has_timed_out)
    return false
  }

  Bus.wait(@timing.settle)
  true
}

// Gives each cell a new reading, or the fault that kept it from having one.
fn Monitor.take_readings(edit self) {
  claim Bus.transfer.calls.size <= 39 and switches.sent_no_drain()
  claim (@link.extra_chip is not :unheard)
    == (old @link.extra_chip is not :unheard or replies.has_heard(@link.chips.size))

  // Each valid reading has passed every check.
  claim @tester.has_tested(@samples, @link.cells_per_chip)
  claim every at in 0..@cells.size { is_undisturbed(at, @cells, @link.chips) }
  claim every cell in @cells {
    is_well_founded(cell, @samples, @tester)
      or is_confirmed(cell, @samples, @second_samples, @tester, @limits)
  }

  // A full set of them rests on two plain conversions, which are the ones that are kept.
  claim @cells.any(cell => cell.reading is :invalid(_))
    or (Link.convert(command: :measure).calls.size == 2 and last Link.confirm_pause returned true)
  claim charging.is_borne_out(@cells, @samples, @limits)
    and charging.is_borne_out(@cells, @second_samples, @limits)
  claim every Link.convert(_, command, found) returned _ {
    if command is :measure { found == @samples or found == @second_samples }
  }

  @measure()

  // If a reading is missing, nothing will be drained or charged, so only a blind spot calls for a
  // second conversion.
  is_complete = @has_every_reading()
  if is_complete or @tester.blind_spots.has(true) { @measure_again() }
  if is_complete { @reconcile_readings() }

  // Make sure that no resistor stuck meanwhile.
  if @link.confirm_pause() { return }
  if @link.is_any_on() { @record_failed_pause(should_be_off: true) } else { @drop_unconfirmed() }
}

// Turns on the resistors that the planner chooses, if the readings can be acted on.
fn Monitor.drain_fullest(edit self) {
  proved require every cell in @cells { not cell.is_draining }

  // It only sets which cells are draining, and when they'll stop.
  claim @link.chips == old @link.chips and every at, cell in old @cells {
    @cells[at] == Cell { ..cell, is_draining: @cells[at].is_draining }
  }

  claim Link.drain called
    or (@quiet_at == old @quiet_at and @cells.all(cell => not cell.is_draining))
  claim after Link.drain returned _ {
    last Bus.now returned now and @quiet_at == now + protocol.drain_timeout
  }

  // The choice keeps the rules.
  claim Link.drain never called or (not @has_unlisted_cells and @link.extra_chip is :unheard)
  claim balance.keeps_heat_limits(@cells, @samples, old @limits, old @heat)
  claim balance.is_borne_out(@cells, @samples, @limits)
    and balance.is_borne_out(@cells, @second_samples, @limits)
  claim every Planner.choose(requested: favored) returned _ { favored == @drain_request?.cell }
  claim every at, cell in @cells {
    if cell.is_draining and at != @drain_request?.cell {
      cell.reading is :valid(millivolts) and millivolts > @limits.drain_above
    }
  }

  // Nothing but that choice is sent.
  claim Bus.transfer.calls.size <= 1 and Link.drain.calls.size <= 1 and replies.asked_no_status()
  claim switches.sent_just(@cells, @link.chips.size)
  claim every Link.drain(_, chosen) returned _ { chosen == @cells }
  claim every Bus.transfer(request, _) returned _ {
    if switches.is_drain(request) {
      switches.spares_neighbors(request, @link.cells_per_chip)
        and switches.spares_lowest(request, @cells)
    }
  }

  if not @has_every_reading() or not @trusts_layout() or not @is_fresh(Bus.now()) { return }
  @planner.choose(edit @cells[..], @samples, @second_samples, @limits, @heat, @drain_request?.cell)
  if @cells.any(cell => cell.is_draining) {
    @link.drain(@cells)
    @quiet_at = Bus.now() + protocol.drain_timeout
  }
}

fn Monitor.has_every_reading(self) -> Bool { @cells.all(cell => cell.reading is :valid(_)) }

// A chip that doesn't answer may still be draining, which would disturb the next chip's cells too.
// The others can be read once its timer has run out.
table is_quiet(pause: Pause, has_timed_out: Bool) -> Bool {
  :all_off     | _ => true
  :unconfirmed | _ => has_timed_out
  :some_on     | _ => false
}

fn Monitor.record_failed_pause(edit self, should_be_off: Bool) {
  claim @cells.all(cell => cell.reading is :invalid(_))

  for edit cell in @cells {
    cell.reading = :invalid(match @link.chips[cell.chip].conducting {
      none => :no_answer

      // Until its timer has run out, the chip may just have missed the commands.
      some(bits) if should_be_off and ((bits >> cell.channel) & 1) == 1 => :stuck_resistor
      some(_) => :not_paused
    })
  }
}

// A silent chip can't report a stuck resistor, which would disturb the next chip's nearest cell
// too.
fn Monitor.drop_unconfirmed(edit self) {
  claim every at, cell in @cells { cell.reading is :invalid(_) or cell == (old @cells)[at] }
  claim every at in 0..@cells.size { is_undisturbed(at, @cells, @link.chips) }
  claim @link.chips.all(chip => chip.conducting == 0)
    or @cells.any(cell => cell.reading is :invalid(_))

  for at in 0..@cells.size {
    if @cells[at].reading is :invalid(_) { continue }
    if @may_be_on(at) {
      @cells[at].reading = :invalid(:no_answer)
    } else if @may_be_on(at - 1) or @may_be_on(at + 1) {
      @cells[at].reading = :invalid(:not_paused)
    }
  }

  prove every chip in 0..@link.chips.size {
    @link.chips[chip].conducting == 0 or @cells.any(cell => cell.reading is :invalid(_))
  } by {
    cells.lists_each_cell(@cells, @link.cells_per_chip, chip, 0)
  }
}

fn Monitor.may_be_on(self, at: Int) -> Bool {
  @cells.get(at) is some(cell) and @link.chips[cell.chip].conducting != 0
}

// A broken wire can hold a believable voltage for a long time, so no reading counts until its wires
// have passed a test. That comes second, so that it catches a wire that broke just before the
// reading.
fn Monitor.measure(edit self) {
  claim Bus.transfer.calls.size <= 30
  claim Link.convert(command: :measure).calls.size == 1
  claim switches.sent_no_drain() and replies.asked_no_status()
  claim Bus.now called and Bus.now.calls[0].result == @measured_at
  claim before Link.convert { Bus.now called }
  claim before Link.convert(_, command) { (command is :measure) == (Link.convert never called) }
  claim is_plain_conversion(@samples)
  claim every cell in @cells { is_well_founded(cell, @samples, @tester) }
  claim @tester.has_tested(@samples, @link.cells_per_chip)

  @measured_at = Bus.now()
  @link.convert(:measure, edit @samples[..])
  @tester.run(edit @link, @samples)
  for at, edit cell in @cells {
    invariant every done in @cells[..at] { is_well_founded(done, @samples, @tester) }

    cell.reading = match (@samples[cell.chip], @tester.fault(cell.chip, cell.channel)) {
      (_, some(fault)) => :invalid(fault)
      (none, none) => :invalid(:no_answer)
      (some(sample), none) => :valid(sample.millivolts[cell.channel])
    }
  }
}

// A wire that's open for an instant can't spoil two plain conversions.
fn Monitor.measure_again(edit self) {
  claim Bus.transfer.calls.size <= 6
  claim switches.sent_no_drain() and replies.asked_no_status()
  claim Link.convert(command: :measure).calls.size == 1
  claim is_plain_conversion(@second_samples)
  claim flicker.only_drops(old @cells, @cells)

  @link.convert(:measure, edit @second_samples[..])
  flicker.check_blind_spots(edit @cells[..], @second_samples, @tester, @link.cells_per_chip)
}

fn Monitor.reconcile_readings(edit self) {
  proved require every cell in @cells { is_well_founded(cell, @samples, @tester) }
  claim every cell in @cells {
    is_confirmed(cell, @samples, @second_samples, @tester, @limits)
  }

  claim every at, cell in old @cells { cell.reading is :valid(_) or @cells[at] == cell }

  flicker.reconcile_readings(edit @cells[..], @second_samples, @limits)
}

spec fn is_plain_conversion(samples: [Sample?]) -> Bool {
  every Link.convert(_, command, found) returned _ {
    if command is :measure { found == samples }
  }
}

spec fn is_well_founded(cell: Cell, samples: [Sample?], tester: WireTester) -> Bool {
  if cell.reading is :valid(millivolts) {
    samples.get(cell.chip) is some(some(sample))
      and millivolts == sample.millivolts[cell.channel]
      and tester.has_passed(cell.chip, cell.channel)
      and tester.has_passed(cell.chip, cell.channel + 1)
  }
}

// A valid reading is the first conversion's, unless only the second is outside the limits, and is
// close to it. It's only within the limits if both are.
spec fn is_confirmed(
  cell: Cell,
  samples: [Sample?],
  second_samples: [Sample?],
  tester: WireTester,
  limits: Limits,
) -> Bool {
  :valid(millivolts) = cell.reading else return true
  first = link.voltage_of(cell, samples) else return false
  second = link.voltage_of(cell, second_samples) else return false
  if limits.lowest <= first <= limits.highest and not (limits.lowest <= second <= limits.highest) {
    is_well_founded(cell, second_samples, tester) and -25 <= millivolts - first <= 25
  } else {
    is_well_founded(cell, samples, tester)
  }
}

spec fn is_undisturbed(at: Int, all_cells: [Cell], chips: [link.Chip]) -> Bool {
  if all_cells.get(at)?.reading is some(:valid(_)) {
    every near in at - 1..=at + 1 {
      if all_cells.get(near) is some(cell) { chips.get(cell.chip)?.conducting == 0 }
    }
  }
}
