// A scan's two plain conversions.
type Scan = (List<Millivolts>, List<Millivolts>)

fn samples_of(voltages: [Millivolts]) -> List<Sample?> {
  var sample = Sample { celsius: 25, millivolts: [0; 12] }
  sample.millivolts[..voltages.size].copy_from(voltages)
  [sample]
}

fn first_gap_after(scans: [Scan]) -> Gap? {
  limits = Limits { lowest: 2500, highest: 3650, drain_above: 3400 }
  var tracker = WearTracker([none, none, none])
  for (first, second) in scans {
    all_cells = List.filled_by(3, at => Cell { chip: 0, channel: at, reading: :valid(first[at]) })
    tracker.note_scan(all_cells, samples_of(first), samples_of(second), limits)
  }

  tracker.gaps[0]
}

fn in_either_order(one: [Millivolts], other: [Millivolts]) -> Scan {
  if each(true, false) { (one, other) } else { (other, one) }
}

fn is_marked_by(one: [Millivolts], other: [Millivolts]) -> Bool {
  run_down: Scan = ([3100, 3300, 3300], [3100, 3300, 3300])
  first_gap_after([in_either_order(one, other), run_down]) is not none
}

test "both conversions have to bear out a mark, each against its own median" {
  expect is_marked_by([3485, 3500, 3500], [3585, 3600, 3600])
  expect not is_marked_by([3500, 3500, 3500], [3500, 3516, 3516])
  expect not is_marked_by([3401, 3401, 3401], [3400, 3401, 3401])
  expect not is_marked_by([3500, 3500, 500], [3500, 3500, 499])
}

fn gap_found_by(one: [Millivolts], other: [Millivolts]) -> Gap? {
  charged: Scan = ([3500, 3500, 3500], [3500, 3500, 3500])
  first_gap_after([charged, in_either_order(one, other)])
}

test "both conversions have to bear out a gap, which is the smaller of the two" {
  expect gap_found_by([3100, 3300, 3300], [3080, 3240, 3240]) == 160
  expect gap_found_by([3100, 3300, 3300], [3100, 3250, 3250]) is none
  expect gap_found_by([3100, 3400, 3400], [3100, 3401, 3401]) is none
  expect gap_found_by([500, 3300, 3300], [499, 3300, 3300]) is none
}
