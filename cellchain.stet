// A driver for a chain of battery monitor chips. Provide `Bus`, make a Monitor, and call its `scan`
// about once a second.

pub module

must only panic explicitly

part driver/scan_steps, driver/unlisted

import ./driver/balance { Planner }
import ./driver/cells
import ./driver/charging
import ./driver/diagnosis
import ./driver/flicker
import ./driver/link { Link, Pause, Sample }
import ./driver/record
import ./driver/replies
import ./driver/requests
import ./driver/saved
import ./driver/settings
import ./driver/spells { Spells }
import ./driver/switches
import ./driver/wear { WearTracker }
import ./driver/wires { WireTester }
import ./protocol { Bus, CellCount }

pub type BadWire = record.BadWire
pub type Cell = cells.Cell
pub type Channel = cells.Channel
pub type Charging = charging.Charging
pub type Diagnosis = diagnosis.Diagnosis
pub type DrainRequest = requests.DrainRequest
pub type Fault = cells.Fault
pub type Gap = wear.Gap
pub type Heat = settings.Heat
pub type Limits = settings.Limits
pub type LoadError = saved.LoadError
pub type Reading = cells.Reading
pub type Refusal = charging.Refusal
pub type ServiceRecord = record.ServiceRecord
pub type SpellCount = spells.SpellCount
pub type Terminals = record.Terminals
pub type Timing = settings.Timing
pub type Wire = cells.Wire
pub type WornCell = record.WornCell

// Typical limits for two chemistries. A cell's data sheet has the last word.
pub const lifepo4: Limits = Limits { lowest: 2500, highest: 3650, drain_above: 3400 }
pub const nmc: Limits = Limits { lowest: 2800, highest: 4200, drain_above: 3900 }

pub data NoChips {}

NoChips is Shown {
  fn text(self) -> Text { "a chain needs at least one chip" }
}

pub data NotInLayout {}

NotInLayout is Shown {
  fn text(self) -> Text { "the battery has no such cell or wire" }
}

pub data TargetOutsideLimits {}

TargetOutsideLimits is Shown {
  fn text(self) -> Text { "the target is outside the cell limits" }
}

// There should be one Monitor for a chain, and nothing else should send to its chips.
pub unique type Monitor {
  // The latest scan's findings, starting at the battery's negative end.
  pub readonly cells: List<Cell>,

  // When the latest measurement began. No valid reading is older than this.
  pub readonly measured_at: Duration = 0s,

  // Set once a chip that wasn't listed has answered twice in one scan, or a channel that should be
  // unused has shown a voltage. It stays set, since a cell that has died looks just like no cell.
  pub readonly has_unlisted_cells: Bool = false,

  // The standing request, if there is one. It isn't part of the service record.
  pub readonly drain_request: DrainRequest? = none,
  pub readonly limits: Limits,
  pub readonly heat: Heat,
  pub readonly timing: Timing,
  link: Link,

  // The plain conversions from before and after the wire test.
  samples: List<Sample?>,
  second_samples: List<Sample?>,
  tester: WireTester,
  planner: Planner,

  // The service record is made from these. No reading, and no choice to drain or charge, uses them.
  wear: WearTracker,
  wire_spells: List<Spells?>,

  // By this time, the chips' own timers have turned off every resistor that was turned on.
  quiet_at: Duration,
}
  where samples.size == link.chips.size,
    samples.size == second_samples.size,
    samples.size == tester.chip_count,
    samples.size == planner.heat_left.size,
    cells.size == planner.ranks.size,
    cells.size == wear.marks.size,
    wire_spells.size == cells.size + samples.size,
    every cell in cells { cell.chip < samples.size },
    if drain_request is some(request) { request.cell < cells.size }
  // No cell is left out, and neighbors in the battery are neighbors in the list.
  claim cells.is_in_chain_order(@cells, @link.cells_per_chip)
  // The layout and the settings stay as they were given.
  claim every method {
    @link.cells_per_chip == old @link.cells_per_chip
      and (@limits, @heat, @timing) == (old @limits, old @heat, old @timing)
  }
  // An unlisted cell is never forgotten.
  claim every method { @has_unlisted_cells or not old @has_unlisted_cells }
  // A repair or a load leaves a request standing.
  claim every method except [scan, request_drain, cancel_drain_request] {
    @drain_request == old @drain_request
  }
  // Only a reported repair or a load takes an entry out of the service record, or lowers its
  // numbers.
  claim every method except [report_cell_replaced, load_record] {
    wear.forgets_nothing(old @wear.gaps, @wear.gaps)
  }
  claim every method except [report_wire_mended, load_record] {
    spells.forgets_nothing(old @wire_spells, @wire_spells)
  }

// `cells_per_chip` starts at the battery's negative end. Each chip's cells are on its lowest
// channels.
pub fn Monitor.new(
  cells_per_chip: [CellCount],
  limits: Limits,
  heat: Heat,
  timing: Timing = Timing {},
) -> Monitor fails NoChips uses protocol.Bus {
  claim fails == cells_per_chip.is_empty()
  claim if succeeds {
    result.link.cells_per_chip == cells_per_chip
      and (result.limits, result.heat, result.timing) == (limits, heat, timing)
  }

  claim if succeeds { result.drain_request is none }

  // Until the first scan, no reading is valid, and any resistor may be on.
  claim if succeeds {
    result.cells.all(cell => cell.reading == :invalid(:not_scanned))
  }

  claim if succeeds {
    last Bus.now returned now and result.quiet_at == now + protocol.drain_timeout
  }

  if cells_per_chip.is_empty() { fail NoChips {} }
  var all_cells = List<Cell>()
  for chip, cell_count in cells_per_chip {
    all_cells.append(List.filled_by(cell_count, channel => Cell { chip, channel }))
  }

  Monitor {
    planner: Planner(all_cells.size, cells_per_chip.size),
    wear: WearTracker(List.filled(all_cells.size, none)),
    wire_spells: List.filled(all_cells.size + cells_per_chip.size, none),
    cells: all_cells,
    limits,
    heat,
    timing,
    link: Link(cells_per_chip),
    samples: List.filled(cells_per_chip.size, none),
    second_samples: List.filled(cells_per_chip.size, none),
    tester: WireTester(cells_per_chip.size),

    // The program may have restarted in the middle of draining.
    quiet_at: Bus.now() + protocol.drain_timeout,
  }
}

// Pauses the draining, reads every cell, tests every wire, and starts draining the fullest cells.
// They drain until the next scan, or for `protocol.drain_timeout` at most. No reading is kept
// from an earlier scan. What it finds is added to the service record.
pub fn Monitor.scan(edit self) uses protocol.Bus {
  // These claims follow "What's proved" in README.md, under its headings and in its order.

  // Draining: the bytes on the bus turn on just the resistors of the cells that are shown as
  // draining.
  claim switches.sent_just(@cells, @link.chips.size)
  claim every Link.drain(_, chosen) returned _ { chosen == @cells }
  claim Link.drain called or @cells.all(cell => not cell.is_draining)
  claim Link.drain.calls.size <= 1
  claim never uses Bus.transfer except [Link.pause, Link.confirm_pause, Link.convert, Link.drain]

  // Draining: the lowest cell is spared, and so are a draining cell's neighbors. That goes for the
  // cells that are chosen, and for the bytes that are sent.
  claim before Link.drain(_, chosen) {
    balance.spares_lowest(chosen, old @limits) and balance.keeps_neighbors_apart(chosen)
  }

  claim every Bus.transfer(request, _) returned _ {
    if switches.is_drain(request) {
      switches.spares_neighbors(request, @link.cells_per_chip)
        and switches.spares_lowest(request, @cells)
    }
  }

  // Draining: each board stays within its heat.
  claim balance.keeps_heat_limits(@cells, @samples, old @limits, old @heat)

  // Draining: nothing is drained if this scan heard an extra chip, or there are unlisted cells.
  claim (@link.extra_chip is not :unheard) == replies.has_heard(@link.chips.size)
  claim Link.drain never called or (not @has_unlisted_cells and @link.extra_chip is :unheard)

  // Requests: only the requested cell is drained at or below `drain_above`, and not past its
  // target.
  claim requests.drains_no_further(old @drain_request, @cells, @limits)

  // Requests: one ends exactly when it's met, and then plays no part in choosing cells.
  claim requests.follows_rules(old @drain_request, @drain_request, @cells)
  claim every Planner.choose(requested: favored) returned _ { favored == @drain_request?.cell }

  // Readings: nothing is measured until the draining is paused and the wires have settled. If the
  // pause rests on the chips' timers, they ran out before the settling began.
  claim before Link.convert {
    last Link.pause returned :all_off
      or (last Link.pause returned :unconfirmed
        and any Bus.now returned now { now >= old @quiet_at })
  }

  claim before Bus.wait {
    last Link.pause returned :all_off or any Bus.now returned now { now >= old @quiet_at }
  }

  claim before Link.convert { Link.drain never called }
  claim before Link.convert {
    after Link.pause returned _ { Bus.wait(old @timing.settle) called }
  }

  // Readings: the next scan knows when those timers run out.
  claim after Link.drain returned _ {
    last Bus.now returned now and @quiet_at == now + protocol.drain_timeout
  }

  claim Link.drain called or @quiet_at == old @quiet_at

  // Readings: a scan that measures nothing leaves no valid reading, and drains nothing.
  claim Link.convert called or @cells.all(cell => cell.reading is :invalid(_))
  claim before Link.drain { Link.convert called }

  // Readings: one is only valid if the chips say, after the measuring, that its cell's resistor and
  // both neighbors' are off.
  claim before Link.convert { Link.confirm_pause never called }
  claim Link.confirm_pause called or @cells.all(cell => cell.reading is :invalid(_))
  claim every at in 0..@cells.size { is_undisturbed(at, @cells, @link.chips) }

  // Readings: nothing is drained or charged unless every chip says so.
  claim @cells.any(cell => cell.reading is :invalid(_)) or last Link.confirm_pause returned true
  claim before Link.drain { last Link.confirm_pause returned true }

  // Readings: a valid one is its own channel's, from a plain conversion, and both its wires have
  // passed a test.
  claim every Monitor.measure(measured) returned _ { measured.samples == @samples }
  claim every cell in @cells {
    is_well_founded(cell, @samples, @tester)
      or is_confirmed(cell, @samples, @second_samples, @tester, @limits)
  }

  claim Link.convert never called or @tester.has_tested(@samples, @link.cells_per_chip)

  // Readings: the first conversion is a plain one, and `measured_at` is from before it.
  claim before Link.convert(_, command) { command is :measure or Link.convert called }
  claim every Monitor.measure(measured) returned _ { measured.measured_at == @measured_at }
  claim before Monitor.measure_again { Monitor.measure returned _ }
  claim never uses Link.convert except [Monitor.measure, Monitor.measure_again]

  // Readings: charging and draining take two plain conversions, each of which bears them out by
  // itself. So it does no harm if one is wrong, by however much.
  claim @cells.any(cell => cell.reading is :invalid(_))
    or Link.convert(command: :measure).calls.size == 2
  claim every Link.convert(_, command, found) returned _ {
    if command is :measure {
      charging.is_borne_out(@cells, found, @limits) and balance.is_borne_out(@cells, found, @limits)
    }
  }

  // The service record: it follows its rules, however the scan ends.
  claim wear.follows_rules(old @wear, @wear, @cells, @samples, @second_samples, @limits)
  claim spells.follows_rules(old @wire_spells, @wire_spells, @cells)

  // The service record: no cell is called worn on the word of one conversion, or for charge that a
  // resistor took.
  claim every Link.convert(_, command, found) returned _ {
    if command is :measure { wear.is_borne_out(old @wear, @wear, @cells, found, @limits) }
  }

  // The service record: a scan that finds a rise changes no gap.
  claim wear.spares_cells_after_swap(old @wear, @wear, @cells)

  // Bounds: at worst, there's a pause and six conversions of six transfers each, three tries at
  // confirming the pause, and one write.
  claim Bus.transfer.calls.size <= 46

  for edit cell in @cells { cell.is_draining = false }
  is_paused = @pause_draining()
  if is_paused { @take_readings() }
  @note_unlisted_cells(has_measured: is_paused)
  @drain_request = requests.unless_met(@drain_request, @cells)
  @drain_fullest()
  @wear.note_scan(@cells, @samples, @second_samples, @limits)
  spells.note_scan(edit @wire_spells[..], @cells)
}

// Ask this after each scan, and turn the charger off at the time it gives unless a later answer has
// extended that. It sends nothing on the bus.
pub fn Monitor.charging(self) -> Charging uses protocol.Bus {
  // Charging is allowed exactly when every cell has a fresh, valid reading within its limits.
  claim last Bus.now returned now
    and (result is :allowed_until(_))
      == (@cells.all(cell => charging.is_within_limits(cell, @limits))
        and not @has_unlisted_cells
        and @link.extra_chip is :unheard
        and @measured_at <= now < @measured_at + @timing.max_age)

  // Whatever the limits are, a cell that's called dead is never charged.
  claim if result is :allowed_until(_) { not @diagnose().has(:dead) }

  claim if result is :allowed_until(end) { end == @measured_at + @timing.max_age }
  claim if result is :refused(refusal) { charging.is_true_of(refusal, @cells, @limits) }

  now = Bus.now()
  if charging.first_objection(@cells, @limits) is some(refusal) { return :refused(refusal) }
  if not @trusts_layout() { return :refused(:unlisted_cells) }
  if not @is_fresh(now) { return :refused(:stale) }
  :allowed_until(@measured_at + @timing.max_age)
}

// Returns a diagnosis for each cell, as of the latest scan and the service record.
pub fn Monitor.diagnose(self) -> List<Diagnosis> {
  claim diagnosis.judges_valid_readings(result, @cells)
  claim diagnosis.calls_no_bad_cell_good(result, @cells, @limits)
  claim diagnosis.blames_no_cell_on_a_few(result, @cells, @limits)
  claim diagnosis.fits_voltages(result, @cells, @limits)
  claim diagnosis.fits_record(result, @wear.gaps)

  diagnosis.diagnose(@cells, @wear.gaps, @limits)
}

// Has scans drain a cell ahead of the others, until one finds it at or below the target, which is
// in millivolts. This replaces any standing request, and sends nothing on the bus.
pub fn Monitor.request_drain(edit self, cell: Int, target: Int)
    fails NotInLayout | TargetOutsideLimits {
  claim if not (0 <= cell < @cells.size) {
    fails NotInLayout
  } else if target < @limits.lowest or target > @limits.highest {
    fails TargetOutsideLimits
  } else {
    succeeds
      and @drain_request is some(request)
      and request.cell == cell
      and request.target == target
  }

  claim if fails { identical(self, old self) }
  claim identical(self, Monitor { ..old self, drain_request: @drain_request })

  if not (0 <= cell < @cells.size) { fail NotInLayout {} }
  if not (@limits.lowest <= target <= @limits.highest) { fail TargetOutsideLimits {} }
  @drain_request = DrainRequest { cell, target }
}

// This sends nothing on the bus, so a resistor that's on stays on until the next scan or its timer
// turns it off.
pub fn Monitor.cancel_drain_request(edit self) {
  claim identical(self, Monitor { ..old self, drain_request: none })

  @drain_request = none
}

// Returns what the scans have found so far. It sends nothing on the bus.
pub fn Monitor.service_record(self) -> ServiceRecord {
  claim record.lists_worn_cells(result.worn_cells, @wear.gaps)

  ServiceRecord {
    worn_cells: record.list_worn_cells(@wear.gaps),
    wires: record.list_wires(@wire_spells, @cells, @link.cells_per_chip),
  }
}

// Takes a cell out of the service record. No cell is found worn again until it has been seen
// charged beside the new one, so report every swap straight afterward, even of a cell that has no
// entry.
pub fn Monitor.report_cell_replaced(edit self, cell: Int) fails NotInLayout {
  claim succeeds == (0 <= cell < @cells.size)
  claim if fails { identical(self, old self) }
  claim if succeeds {
    @wear.gaps == (old @wear.gaps).with_item_at(cell, none) and not @wear.marks.has(true)
  }

  claim identical(self, Monitor { ..old self, wear: @wear })

  if not (0 <= cell < @cells.size) { fail NotInLayout {} }
  @wear.replace_cell(cell)
}

// Takes a wire out of the service record, and ends its spell. Wire n of a chip is at the negative
// terminal of that chip's cell n.
pub fn Monitor.report_wire_mended(edit self, chip: Int, wire: Int) fails NotInLayout {
  claim succeeds == (@link.cells_per_chip.get(chip) is some(count) and 0 <= wire <= count)
  claim if fails { identical(self, old self) }
  claim if succeeds {
    @wire_spells == (old @wire_spells).with_item_at(
      cells.cells_below(chip, @link.cells_per_chip) + chip + wire,
      none,
    )
  }

  claim identical(self, Monitor { ..old self, wire_spells: @wire_spells })

  cell_count = @link.cells_per_chip.get(chip) else fail NotInLayout {}
  if not (0 <= wire <= cell_count) { fail NotInLayout {} }
  cells_below = @link.cells_per_chip[..chip].sum() + wire
  @wire_spells[spells.place_of(chip, cells_below)] = none
}

// Returns the service record as bytes, for the program to store.
pub fn Monitor.save_record(self) -> List<u8> {
  claim saved.holds(result, @link.cells_per_chip, @wear.gaps, @wire_spells)
  claim result.size == 5 * @cells.size + 4 * @link.cells_per_chip.size + 13

  saved.encode(@link.cells_per_chip, @wear.gaps, @wire_spells)
}

// Replaces the service record with one that was saved. No further cell is found worn until it has
// been seen charged.
pub fn Monitor.load_record(edit self, bytes: [u8]) fails LoadError {
  // What was saved loads back the same, and nothing else loads.
  claim every kept: saved.Contents {
    if saved.holds(bytes, @link.cells_per_chip, kept.gaps, kept.wires) {
      succeeds and @wear.gaps == kept.gaps and @wire_spells == kept.wires
    }
  }

  claim if succeeds {
    saved.holds(bytes, @link.cells_per_chip, @wear.gaps, @wire_spells)
  }

  claim if fails { identical(self, old self) }
  claim if succeeds { not @wear.marks.has(true) }
  claim identical(self, Monitor { ..old self, wear: @wear, wire_spells: @wire_spells })

  contents = saved.decode(bytes, @link.cells_per_chip)
  @wear = WearTracker(contents.gaps)
  @wire_spells = contents.wires
}

// If the clock has gone back, nothing is known about the readings' age.
fn Monitor.is_fresh(self, now: Duration) -> Bool {
  @measured_at <= now < @measured_at + @timing.max_age
}
