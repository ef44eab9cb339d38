// Keeps what a run did, in memory that doesn't grow with its length.
import ./controller { Limits, Saturation }
import ./simulation { Sample, Setup, Simulation, is_run_of }

// The least and the most that a signal reached.
pub data Extent { low: F64, high: F64 }

pub fn Extent.at(value: F64) -> Extent { Extent { low: value, high: value } }

pub fn Extent.joined(self, other: Extent) -> Extent {
  Extent { low: min(@low, other.low), high: max(@high, other.high) }
}

// One or more steps in a row. It keeps their extremes, so that no spike is lost in a long run.
pub data Column {
  target: Extent,
  speed: Extent,
  sent: Extent,  // the command as the motor got it
  integrator: Extent,
  load: Extent,
  friction: Extent,
  is_saturated_high: Bool,
  is_saturated_low: Bool,
}

pub fn Column.is_saturated(self, side: Saturation) -> Bool {
  match side {
    :high => @is_saturated_high
    :low => @is_saturated_low
  }
}

fn Column.of(sample: Sample, setup: Setup) -> Column {
  format = setup.signal_format
  Column {
    target: Extent.at(format.value(sample.target)),
    speed: Extent.at(sample.speed),
    sent: Extent.at(format.value(sample.sent)),
    integrator: Extent.at(format.value(sample.integrator)),
    load: Extent.at(sample.torques.load),
    friction: Extent.at(sample.torques.friction),
    is_saturated_high: sample.saturation == :high,
    is_saturated_low: sample.saturation == :low,
  }
}

fn Column.joined(self, other: Column) -> Column {
  Column {
    target: @target.joined(other.target),
    speed: @speed.joined(other.speed),
    sent: @sent.joined(other.sent),
    integrator: @integrator.joined(other.integrator),
    load: @load.joined(other.load),
    friction: @friction.joined(other.friction),
    is_saturated_high: @is_saturated_high or other.is_saturated_high,
    is_saturated_low: @is_saturated_low or other.is_saturated_low,
  }
}

pub data Totals {
  saturated_high: Size = 0,
  saturated_low: Size = 0,
  at_clamp: Size = 0,
  speed_clipped: Size = 0,
  squared_error: F64 = 0.0,
}

fn Totals.add(edit self, sample: Sample, setup: Setup) {
  if sample.saturation == :high { @saturated_high += 1 }
  if sample.saturation == :low { @saturated_low += 1 }
  clamp = setup.tuning.clamp
  if sample.integrator == clamp.low or sample.integrator == clamp.high { @at_clamp += 1 }
  if sample.reading.is_clipped { @speed_clipped += 1 }
  error = setup.signal_format.value(sample.target) - sample.speed
  @squared_error += error * error
}

spec fn are_totals_of(totals: Totals, samples: [Sample], clamp: Limits) -> Bool {
  totals.saturated_high == samples.count(sample => sample.saturation == :high)
    and totals.saturated_low == samples.count(sample => sample.saturation == :low)
    and totals.at_clamp
      == samples.count(sample => sample.integrator == clamp.low or sample.integrator == clamp.high)
    and totals.speed_clipped == samples.count(sample => sample.reading.is_clipped)
}

// Every saturated step's column is flagged, on the side where it saturated.
pub spec fn flags_every_saturation(columns: [Column], width: Int, samples: [Sample]) -> Bool {
  width >= 1 and every step, sample in samples {
    step / width < columns.size
      and if sample.saturation is some(side) { columns[step / width].is_saturated(side) }
  }
}

// A column is flagged only if one of its own steps saturated on that side.
pub spec fn flags_only_saturation(
  columns: [Column],
  width: Int,
  samples: [Sample],
  side: Saturation,
) -> Bool {
  width >= 1 and every at, column in columns {
    if column.is_saturated(side) {
      any step, sample in samples { step / width == at and sample.saturation == side }
    }
  }
}

pub type Recording {
  pub readonly setup: Setup,
  pub readonly steps_per_column: Int,  // The last column may have fewer.
  pub readonly columns: List<Column>,
  pub readonly totals: Totals,
  pub readonly samples: ProofOnly<List<Sample>>,
}
  // It's a record of the whole run.
  claim @samples.size == @setup.steps, is_run_of(@samples, @setup)
  claim are_totals_of(@totals, @samples, @setup.tuning.clamp)
  claim @steps_per_column >= 1, @columns.size == (@setup.steps - 1) / @steps_per_column + 1

  // Rule 6, as far as the columns.
  claim flags_every_saturation(@columns, @steps_per_column, @samples)
  claim flags_only_saturation(@columns, @steps_per_column, @samples, :high)
  claim flags_only_saturation(@columns, @steps_per_column, @samples, :low)

// Runs the whole test. Rule 7: nothing here can reach a clock, a file or unseeded randomness.
pub fn record(setup: Setup, max_columns: Int) -> Recording uses nothing {
  require max_columns >= 1

  claim identical(result.setup, setup)

  // Steps share a column only as far as they have to.
  claim result.columns.size <= max_columns
  claim (result.steps_per_column - 1) * max_columns < setup.steps

  steps_per_column = Int(setup.steps).ceil_div(max_columns)
  var columns = List<Column>(), totals = Totals {}
  var simulation = Simulation(setup), step = 0
  while simulation.step() is some(sample) {
    invariant identical(simulation.setup, setup), step == simulation.samples.size
    invariant are_totals_of(totals, simulation.samples, setup.tuning.clamp)
    invariant columns.size == if step == 0 { 0 } else { (step - 1) / steps_per_column + 1 }
    invariant flags_every_saturation(columns, steps_per_column, simulation.samples)

    // No flag is set without cause, on the high side.
    invariant flags_only_saturation(columns, steps_per_column, simulation.samples, :high)

    // Nor on the low side.
    invariant flags_only_saturation(columns, steps_per_column, simulation.samples, :low)

    add_step(edit columns, step / steps_per_column, Column.of(sample, setup))
    totals.add(sample, setup)
    step += 1
  }

  Recording { setup, steps_per_column, columns, totals, samples: simulation.samples }
}

fn add_step(edit columns: List<Column>, at: Int, step: Column) {
  if at == columns.size { columns.push(step) } else { columns[at] = columns[at].joined(step) }
}

// The step that a column begins at, which is also where the one before it ends.
pub fn Recording.column_start(self, column: Int) -> Int {
  min(column * @steps_per_column, @setup.steps)
}

// The extremes of one signal over the whole run.
pub fn Recording.extent(self, signal: fn(Column) -> Extent) -> Extent {
  var extent = signal(@columns[0])
  for column in @columns { extent = extent.joined(signal(column)) }
  extent
}
