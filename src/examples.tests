// What several modules' tests start from.
import ./controller { Limits, Tuning }
import ./motor { Disturbance }
import ./q_format { QFormat }
import ./simulation { Sample, Setup, Simulation }

pub const one = 1 << 16

// A well-tuned loop in Q16.16, with nothing to disturb it.
pub fn calm_setup() -> Setup {
  Setup {
    tuning: Tuning {
      proportional: 8 * one,
      integral: one / 4,
      back_calculation: one / 8,
      gain_bits: 16,
      clamp: Limits { low: -one / 2, high: one / 2 },
      output: Limits { low: -one, high: one },
    },
    gain_format: QFormat { integer_bits: 16, fraction_bits: 16 },
    signal_format: QFormat { integer_bits: 16, fraction_bits: 16 },
    targets: [one / 2],
    inertia: 0.1,
    disturbance: Disturbance { load: 0.0, friction: 0.0, slowness: 200.0, seed: 1 },
    rate: 1000.0,
    steps: 600,
  }
}

// The same loop, under a load that overpowers it in both directions.
pub fn stormy_setup(seed: u64) -> Setup {
  Setup {
    ..calm_setup(),
    disturbance: Disturbance { load: 4.0, friction: 0.2, slowness: 100.0, seed },
  }
}

pub fn all_samples(setup: Setup) -> List<Sample> {
  var simulation = Simulation(setup), samples = List<Sample>()
  while simulation.step() is some(sample) { samples.push(sample) }
  samples
}
