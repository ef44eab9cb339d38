// A report's rules, written slowly and plainly, for tests to compare the program with.
import ./examples { all_samples }
import ./figures { Figures, Value }
import ./simulation { Sample, Setup }

pub fn figures_for(setup: Setup, band: Int) -> List<Figures> {
  var shares = List.filled(setup.targets.size, List<Sample>())
  for step, sample in all_samples(setup) {
    shares[step * setup.targets.size / setup.steps].push(sample)
  }

  shares.map(share => share_figures(share, band))
}

fn share_figures(share: [Sample], band: Int) -> Figures {
  target = Int(share[0].target)
  speeds = share.map(sample => Int(sample.reading.word))
  above = max(largest(speeds) - target, 0)
  below = largest(speeds.map(speed => target - speed) + [0])
  overshoot = if speeds[0] < target {
    above
  } else if speeds[0] > target {
    below
  } else {
    max(above, below)
  }

  distances = speeds.map(speed => (speed - target).abs())
  settling: Value = match distances.find_last_where(distance => distance > band) {
    none => :measured(0)
    some(last) if last == share.size - 1 => :unsettled
    some(last) => :measured(last + 1)
  }

  Figures {
    overshoot,
    settling,
    held_error: largest(distances.last_items((share.size + 1) / 2)),
    clipped_steps: share.count(sample => sample.reading.is_clipped),
  }
}

fn largest(values: [Int]) -> Int { values.max() else panic("there's always a value") }
