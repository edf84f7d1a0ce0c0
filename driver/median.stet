// Finds the median of some voltages. A scan needs two, and sorting would allocate and take longer.

must only panic explicitly

import ../protocol { Millivolts, full_scale }

// Of an even number of voltages, it's the higher of the middle two.
pub fn find(voltages: [Millivolts]) -> Millivolts {
  require not voltages.is_empty()
  claim result == by_sorting(voltages)

  var low: Millivolts = full_scale, high: Millivolts = 0
  for at, millivolts in voltages {
    invariant every done in voltages[..at] { low <= done <= high }

    low = min(low, millivolts)
    high = max(high, millivolts)
  }

  while low < high {
    invariant low <= by_sorting(voltages) <= high
    decreases high - low

    guess = (low + high + 1) / 2
    proof counts_those_below(voltages.sorted(), voltages.size / 2, guess)
    if voltages.count(it => it < guess) <= voltages.size / 2 {
      low = guess
    } else {
      high = guess - 1
    }
  }

  low
}

pub spec fn by_sorting(voltages: [Millivolts]) -> Int {
  voltages.sorted().get(voltages.size / 2) else 0
}

proof fn counts_those_below(rising: [Millivolts], at: Int, guess: Int) {
  require rising.is_sorted(), 0 <= at < rising.size
  claim (rising.count(it => it < guess) <= at) == (guess <= rising[at])
}
