// Measures how well one run held each of its targets, in memory that doesn't grow with its length.
import ./simulation {
  Sample, Setup, Simulation, first_step_of_share, is_run_of, is_strongest_load, target_before,
}

// In the order that a report gives them.
pub table Figure | label: Str {
  overshoot      | "overshoot"
  settling       | "settling"
  held_error     | "held error"
  clipped_steps  | "clipped steps"
}

// A number of words or steps. Only settling can be `unsettled`, which a report calls "never".
pub type Value = measured(Size) | unsettled

pub fn Value.is_worse_than(self, other: Value) -> Bool {
  claim if self is :measured(amount) and other is :measured(than) { result == (amount > than) }
  claim if self == :unsettled or other == :unsettled { result == (other != :unsettled) }

  :measured(other_amount) = other else return false
  :measured(amount) = self else return true
  amount > other_amount
}

// One target's figures, from the speeds that the controller read in its share of the run.
pub data Figures {
  overshoot: Size,   // in words
  settling: Value,   // in steps
  held_error: Size,  // in words
  clipped_steps: Size,
}

pub fn Figures.value(self, figure: Figure) -> Value {
  match figure {
    :overshoot => :measured(@overshoot)
    :settling => @settling
    :held_error => :measured(@held_error)
    :clipped_steps => :measured(@clipped_steps)
  }
}

pub spec fn error_of(sample: Sample) -> Int { (sample.reading.word - sample.target).abs() }

// The side of the target that the share's first reading and the previous target are both on: -1 for
// below and 1 for above. It's 0 if there's no such side, and then both sides count as overshoot.
spec fn side_of_approach(first: Sample, previous: Int) -> Int {
  if first.reading.word < first.target and previous < first.target {
    -1
  } else if first.reading.word > first.target and previous > first.target {
    1
  } else {
    0
  }
}

// How far a reading is beyond its target, on any side but the one that it's approached from.
spec fn beyond_target(sample: Sample, first: Sample, previous: Int) -> Int {
  offset = sample.reading.word - sample.target
  match side_of_approach(first, previous) {
    -1 => offset
    1 => -offset
    else => error_of(sample)
  }
}

// In each of these, the steps are those from `start` up to `end`.
spec fn is_overshoot(
  overshoot: Int,
  samples: [Sample],
  start: Int,
  end: Int,
  previous: Int,
) -> Bool {
  0 <= start <= end <= samples.size
    and (every step in start..end {
      beyond_target(samples[step], samples[start], previous) <= overshoot
    })
    and (overshoot == 0 or any step in start..end {
      beyond_target(samples[step], samples[start], previous) == overshoot
    })
}

spec fn is_largest_error(error: Int, samples: [Sample], start: Int, end: Int) -> Bool {
  0 <= start
    and end <= samples.size
    and (every step in start..end { error_of(samples[step]) <= error })
    and (error == 0 or any step in start..end { error_of(samples[step]) == error })
}

// This many steps reach the last one that's outside the band, or it's 0 and none is.
spec fn settles_after(steps: Int, samples: [Sample], start: Int, end: Int, band: Int) -> Bool {
  0 <= start <= start + steps <= end <= samples.size
    and (steps == 0 or error_of(samples[start + steps - 1]) > band)
    and every step in start + steps..end { error_of(samples[step]) <= band }
}

// The quarter is rounded up to whole steps.
spec fn ends_in_band(samples: [Sample], start: Int, end: Int, band: Int) -> Bool {
  0 <= start <= end <= samples.size
    and every step in end - (end - start + 3) / 4..end { error_of(samples[step]) <= band }
}

spec fn are_figures_of(
  figures: Figures,
  samples: [Sample],
  start: Int,
  end: Int,
  previous: Int,
  band: Int,
) -> Bool {
  0 <= start < end <= samples.size
    and is_overshoot(figures.overshoot, samples, start, end, previous)
    and is_largest_error(figures.held_error, samples, start + (end - start) / 2, end)
    and figures.clipped_steps == samples[start..end].count(sample => sample.reading.is_clipped)
    and match figures.settling {
      :measured(steps) =>
        ends_in_band(samples, start, end, band) and settles_after(steps, samples, start, end, band)
      :unsettled => not ends_in_band(samples, start, end, band)
    }
}

pub type Measurement {
  pub readonly setup: Setup,
  pub readonly band: Int,                     // in words
  pub readonly share_figures: List<Figures>,  // for each share in turn
  pub readonly strongest_load: F64,
  pub readonly samples: ProofOnly<List<Sample>>,
}
  // Rule 8: these are the figures of a whole run, with no step left out.
  claim @samples.size == @setup.steps, is_run_of(@samples, @setup)
  claim is_strongest_load(@strongest_load, @samples)
  claim @share_figures.size == @setup.targets.size
  claim every share, figures in @share_figures {
    are_figures_of(
      figures,
      @samples,
      first_step_of_share(@setup, share),
      first_step_of_share(@setup, share + 1),
      target_before(@setup, share),
      @band,
    )
  }

// Runs the whole test. Rule 9: nothing but the setup and the band can affect the figures.
pub fn measure(setup: Setup, band: Int) -> Measurement uses nothing {
  require setup.targets.size <= setup.steps

  claim identical(result.setup, setup), result.band == band

  var simulation = Simulation(setup), share_figures = List<Figures>()
  for share in 0..setup.targets.size {
    invariant identical(simulation.setup, setup), share_figures.size == share
    invariant simulation.samples.size == first_step_of_share(setup, share)
    invariant every at, figures in share_figures {
      are_figures_of(
        figures,
        simulation.samples,
        first_step_of_share(setup, at),
        first_step_of_share(setup, at + 1),
        target_before(setup, at),
        band,
      )
    }

    steps = setup.share_start(share + 1) - setup.share_start(share)
    previous = if share == 0 { 0 } else { setup.targets[share - 1] }
    share_figures.push(measure_share(edit simulation, steps, previous, band))
  }

  Measurement {
    setup,
    band,
    share_figures,
    strongest_load: simulation.strongest_load,
    samples: simulation.samples,
  }
}

fn measure_share(edit simulation: Simulation, steps: Size, previous: Int, band: Int) -> Figures {
  require steps >= 1

  spec earlier = old simulation.samples
  spec start = earlier.size
  claim identical(simulation.setup, old simulation.setup)
  claim simulation.samples.size == start + steps, identical(simulation.samples[..start], earlier)
  claim are_figures_of(result, simulation.samples, start, start + steps, previous, band)

  first = next_sample(edit simulation)
  var meter = Meter { steps, band, overshoot_side: overshoot_side(first, previous) }
  meter.add(0, first)

  for step in 1..steps {
    invariant simulation.samples.size == start + step, identical(simulation.samples[start], first)
    invariant is_overshoot(meter.overshoot, simulation.samples, start, start + step, previous)

    // Every step since `steps_to_settle` has been inside the band.
    invariant settles_after(meter.steps_to_settle, simulation.samples, start, start + step, band)
    invariant is_largest_error(
      meter.held_error,
      simulation.samples,
      start + steps / 2,
      start + step,
    )
    invariant meter.clipped_steps
      == simulation.samples[start..].count(sample => sample.reading.is_clipped)

    meter.add(step, next_sample(edit simulation))
  }

  meter.figures()
}

fn next_sample(edit simulation: Simulation) -> Sample {
  simulation.step() else panic("the shares add up to the run")
}

// Where a reading counts as overshoot, relative to its target.
type OvershootSide = above | below | both

// The side that the speed comes from is left out, but only if the previous target is on it too.
fn overshoot_side(first: Sample, previous: Int) -> OvershootSide {
  match ((first.reading.word - first.target).sign(), (previous - first.target).sign()) {
    (-1, -1) => :above
    (1, 1) => :below
    else => :both
  }
}

fn OvershootSide.includes(self, offset: Int) -> Bool {
  match self {
    :above => offset > 0
    :below => offset < 0
    :both => true
  }
}

// Gathers one share's figures, a step at a time.
data Meter {
  steps: Size,  // in the whole share
  band: Int,
  overshoot_side: OvershootSide,
  overshoot: Size = 0,
  steps_to_settle: Size = 0,
  held_error: Size = 0,
  clipped_steps: Size = 0,
}

// `step` counts from the start of the share.
fn Meter.add(edit self, step: Size, sample: Sample) {
  offset = sample.reading.word - sample.target
  distance = offset.abs()
  if @overshoot_side.includes(offset) { @overshoot = max(@overshoot, distance) }
  if distance > @band { @steps_to_settle = step + 1 }
  if step >= @steps / 2 { @held_error = max(@held_error, distance) }
  if sample.reading.is_clipped { @clipped_steps += 1 }
}

fn Meter.figures(self) -> Figures {
  // A loop that hunts keeps crossing the band, so it isn't enough that the last step is inside.
  is_settled = @steps_to_settle <= @steps - Int(@steps).ceil_div(4)
  Figures {
    overshoot: @overshoot,
    settling: if is_settled { :measured(@steps_to_settle) } else { :unsettled },
    held_error: @held_error,
    clipped_steps: @clipped_steps,
  }
}
