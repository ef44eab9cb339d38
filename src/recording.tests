import ./fixtures { all_samples, lopsided_setup, one, stormy_setup }
import ./q_format { QFormat }

type ColumnLimit = Int where 1 <= it <= 700

fn model_extent(values: [F64]) -> Extent {
  sorted = values.sorted_by(value => value)
  Extent { low: sorted[0], high: sorted[sorted.size - 1] }
}

fn model_column(samples: [Sample]) -> Column {
  Column {
    target: model_extent(samples.map(sample => F64(sample.target) / F64(one))),
    speed: model_extent(samples.map(sample => sample.speed)),
    sent: model_extent(samples.map(sample => F64(sample.sent) / F64(one))),
    integrator: model_extent(samples.map(sample => F64(sample.integrator) / F64(one))),
    load: model_extent(samples.map(sample => sample.torques.load)),
    friction: model_extent(samples.map(sample => sample.torques.friction)),
    is_saturated_high: samples.any(sample => sample.saturation == :high),
    is_saturated_low: samples.any(sample => sample.saturation == :low),
  }
}

test "each column has the extremes and the saturation of its steps" (
  seed: u64,
  limit: ColumnLimit,
) {
  setup = Setup { ..stormy_setup(seed), targets: [one / 2, -one / 4] }
  samples = all_samples(setup)
  recording = record(setup, limit)
  expect recording.columns.size <= limit
  if limit >= samples.size { expect recording.steps_per_column == 1 }

  var expected = List<Column>()
  for chunk in samples.chunks(recording.steps_per_column) { expected.push(model_column(chunk)) }
  expect recording.columns == expected
  expect recording.extent(column => column.speed) == model_column(samples).speed
}

test "the totals count every step, however few columns there are" (seed: u64) {
  setup = stormy_setup(seed)
  samples = all_samples(setup)
  expect record(setup, 3).totals == Totals {
    saturated_high: samples.count(sample => sample.saturation == :high),
    saturated_low: samples.count(sample => sample.saturation == :low),
    at_clamp: samples.count(sample => Int(sample.integrator).abs() == one / 2),
    squared_error: samples.sum(sample => (0.5 - sample.speed) * (0.5 - sample.speed)),
  }
}

test "the columns and the error are in the signal format, and not the gains'" (seed: u64) {
  setup = Setup { ..lopsided_setup(seed), resolution: each(none, 480) }
  samples = all_samples(setup)
  recording = record(setup, 600)
  for step, sample in samples {
    column = recording.columns[step]
    expect column.target == Extent.at(F64(sample.target) / 4.0)
    expect column.sent == Extent.at(F64(sample.sent) / 4.0)
    expect column.integrator == Extent.at(F64(sample.integrator) / 4.0)
  }

  errors = samples.map(sample => F64(sample.target) / 4.0 - sample.speed)
  expect recording.totals.squared_error == errors.sum(error => error * error)
}

test "the totals count the steps on which the speed was beyond its format" {
  setup = Setup {
    ..stormy_setup(1),
    signal_format: QFormat { integer_bits: 2, fraction_bits: 16 },
    inertia: 0.001,
  }

  beyond = all_samples(setup).count(sample => sample.speed.abs() > 2.0)
  expect 0 < beyond < 600 and record(setup, 3).totals.speed_clipped == beyond
}
