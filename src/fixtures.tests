// What several modules' tests start from.
import ./controller { Limits, Tuning }
import ./fixed { Word }
import ./motor { Disturbance }
import ./q_format { QFormat }
import ./simulation { Sample, Setup, Simulation }

pub const one = 1 << 16

// Every word of 32 bits.
pub const widest = Limits { low: -(1 << 31), high: (1 << 31) - 1 }

pub type FewSeeds = Int where 1 <= it <= 12

// A well-tuned loop in Q16.16, with nothing to disturb it.
pub fn calm_setup() -> Setup {
  Setup {
    tuning: Tuning {
      proportional: 8 * one,
      integral: one / 4,
      back_calculation: one / 8,
      gain_bits: 16,
      clamp: Limits { low: -one / 2, high: one / 2 },
      output: Limits { low: -one, high: one },
    },
    gain_format: QFormat { integer_bits: 16, fraction_bits: 16 },
    signal_format: QFormat { integer_bits: 16, fraction_bits: 16 },
    targets: [one / 2],
    inertia: 0.1,
    disturbance: Disturbance { load: 0.0, friction: 0.0, slowness: 200.0, seed: 1 },
    rate: 1000.0,
    steps: 600,
  }
}

// The same loop, under a load that overpowers it in both directions.
pub fn stormy_setup(seed: u64) -> Setup {
  Setup {
    ..calm_setup(),
    disturbance: Disturbance { load: 4.0, friction: 0.2, slowness: 100.0, seed },
  }
}

// A loop with lopsided limits, whose signals are in quarters. It shares no format, rate or
// symmetry with the setups above, so a mix-up that they'd hide shows here.
pub fn lopsided_setup(seed: u64) -> Setup {
  Setup {
    tuning: Tuning {
      proportional: 10240,
      integral: 164,
      back_calculation: 82,
      gain_bits: 12,
      clamp: Limits { low: -100 * 4, high: 800 * 4 },
      output: Limits { low: -200 * 4, high: 1000 * 4 },
    },
    gain_format: QFormat { integer_bits: 4, fraction_bits: 12 },
    signal_format: QFormat { integer_bits: 14, fraction_bits: 2 },
    targets: [3000 * 4, 1200 * 4, 2400 * 4],
    inertia: 0.01,
    disturbance: Disturbance { load: 300.0, friction: 600.0, slowness: 80.0, seed },
    rate: 2000.0,
    steps: 600,
  }
}

pub fn all_samples(setup: Setup) -> List<Sample> {
  var simulation = Simulation(setup), samples = List<Sample>()
  while simulation.step() is some(sample) { samples.push(sample) }
  samples
}

pub type FourBitTarget = Word where -8 <= it <= 7
pub type FourBitTargets = List<FourBitTarget> where 1 <= it.size <= 4
pub type SpareSteps = Int where 0 <= it <= 30

// A short, rough run in Q4.0. With so few words, readings often tie, meet their target or clip.
pub fn four_bit_setup(seed: u64, targets: FourBitTargets, spare_steps: SpareSteps) -> Setup {
  Setup {
    tuning: Tuning {
      proportional: 3,
      integral: 1,
      back_calculation: 1,
      gain_bits: 2,
      clamp: Limits { low: -3, high: 3 },
      output: Limits { low: -6, high: 6 },
    },
    gain_format: QFormat { integer_bits: 4, fraction_bits: 2 },
    signal_format: QFormat { integer_bits: 4, fraction_bits: 0 },
    targets: targets.map(target => Word(target)),
    inertia: 1.0,
    disturbance: Disturbance { load: 4.0, friction: 0.5, slowness: 7.0, seed },
    rate: 1.0,
    steps: targets.size + spare_steps,
  }
}
