// The rules of a drive and a report, written slowly and plainly, for tests to compare the program
// with.
import ./controller { Limits }
import ./figures { Figure, Figures, Value }
import ./fixtures { all_samples }
import ./report { Criteria, Finding }
import ./simulation { Sample, Setup }

// From the lowest to the highest.
pub fn levels_in(output: Limits, resolution: Int) -> List<Int> {
  var levels = List<Int>()
  for word in output.low..=output.high {
    if word % resolution == 0 { levels.push(word) }
  }

  levels
}

pub fn figures_for(setup: Setup, band: Int) -> List<Figures> {
  var shares = List.filled(setup.targets.size, List<Sample>())
  for step, sample in all_samples(setup) {
    shares[step * setup.targets.size / setup.steps].push(sample)
  }

  var figures = List<Figures>(), previous = 0
  for samples in shares {
    figures.push(figures_of_share(samples, previous, band))
    previous = samples[0].target
  }

  figures
}

fn figures_of_share(samples: [Sample], previous: Int, band: Int) -> Figures {
  target = Int(samples[0].target)
  speeds = samples.map(sample => Int(sample.reading.word))
  above = max(largest(speeds) - target, 0)
  below = largest(speeds.map(speed => target - speed) + [0])
  overshoot = if max(speeds[0], previous) < target {
    above
  } else if min(speeds[0], previous) > target {
    below
  } else {
    max(above, below)
  }

  distances = speeds.map(speed => (speed - target).abs())
  last_quarter = distances.last_items((samples.size + 3) / 4)
  settling: Value = match distances.find_last_where(distance => distance > band) {
    none => :measured(0)
    some(_) if largest(last_quarter) > band => :unsettled
    some(last) => :measured(last + 1)
  }

  Figures {
    overshoot,
    settling,
    held_error: largest(distances.last_items((samples.size + 1) / 2)),
    clipped_steps: samples.count(sample => sample.reading.is_clipped),
  }
}

fn largest(values: [Int]) -> Int { values.max() else panic("there's always a value") }

pub data Verdict { findings: List<Finding>, failed_seeds: Int, worst_seed: u64 }

data MeasuredSeed { seed: u64, share_figures: List<Figures> }

pub fn verdict_for(setup: Setup, criteria: Criteria) -> Verdict {
  var seeds = List<MeasuredSeed>()
  for seed_index in 0..criteria.seeds {
    var alone = copy setup
    alone.disturbance.seed += u64(seed_index)
    seeds.push(MeasuredSeed {
      seed: alone.disturbance.seed,
      share_figures: figures_for(alone, criteria.band),
    })
  }

  var findings = List<Finding>()
  for share in 0..setup.targets.size {
    for figure in [Figure.overshoot, :settling, :held_error, :clipped_steps] {
      worst = seeds.sorted_by(
        measured => (-rank(measured.share_figures[share], figure), measured.seed)
      )[0]
      value = worst.share_figures[share].value(figure)
      findings.push(Finding { share, figure, value, seed: worst.seed })
    }
  }

  worst_first = seeds.sorted_by(
    measured => (
      -failures(measured, criteria),
      -largest(measured.share_figures.map(figures => Int(figures.held_error))),
      measured.seed,
    )
  )
  failed_seeds = seeds.count(measured => failures(measured, criteria) > 0)
  Verdict { findings, failed_seeds, worst_seed: worst_first[0].seed }
}

// In either direction, over every step of every seed.
pub fn strongest_load_for(setup: Setup, seeds: Int) -> F64 {
  var strongest = 0.0
  for seed_index in 0..seeds {
    var alone = copy setup
    alone.disturbance.seed += u64(seed_index)
    for sample in all_samples(alone) { strongest = max(strongest, sample.torques.load.abs()) }
  }

  strongest
}

const endless = 1 << 60

fn rank(figures: Figures, figure: Figure) -> Int {
  match figure {
    :overshoot => figures.overshoot
    :settling => if figures.settling is :measured(steps) { steps } else { endless }
    :held_error => figures.held_error
    :clipped_steps => figures.clipped_steps
  }
}

fn failures(measured: MeasuredSeed, criteria: Criteria) -> Int {
  measured.share_figures.sum(
    figures => [
      criteria.max_overshoot is some(most) and figures.overshoot > most,
      figures.settling == :unsettled
        or (criteria.max_settling is some(most) and rank(figures, :settling) > most),
      criteria.max_held_error is some(most) and figures.held_error > most,
      figures.clipped_steps > 0,
    ].count(has_failed => has_failed)
  )
}
