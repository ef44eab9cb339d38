// A drive that can only give the motor certain levels: the whole multiples of its resolution.
must not panic

import ./controller { Limits }
import ./fixed { Word }

pub type Resolution = Word where it >= 1

pub spec fn is_level(word: Int, resolution: Resolution, output: Limits) -> Bool {
  word % resolution == 0 and output.low <= word <= output.high
}

// Every other level is farther from the command, or else as far and nearer to zero.
pub spec fn is_nearest_level(
  sent: Int,
  command: Int,
  resolution: Resolution,
  output: Limits,
) -> Bool {
  distance = (sent - command).abs()
  is_level(sent, resolution, output) and every other in output.low..=output.high {
    if other != sent and is_level(other, resolution, output) {
      (other - command).abs() > distance
        or ((other - command).abs() == distance and other.abs() < sent.abs())
    }
  }
}

pub fn has_level(output: Limits, resolution: Resolution) -> Bool {
  claim result == any word in output.low..=output.high { is_level(word, resolution, output) }

  highest = output.high - Int(output.high).floor_mod(resolution)
  prove if highest >= output.low { is_level(highest, resolution, output) }
  highest >= output.low
}

// A tie goes away from zero. Only the levels in the output range count.
pub fn nearest_level(command: Word, resolution: Resolution, output: Limits) -> Word {
  require output.low <= command <= output.high, has_level(output, resolution)

  claim is_nearest_level(result, command, resolution, output)

  // The motor is never a whole level from its command, and never pushed the other way.
  claim (result - command).abs() < resolution
  claim if command >= 0 { result >= 0 }
  claim if command <= 0 { result <= 0 }

  magnitude = (Int(command).abs() + resolution / 2) / resolution * resolution
  nearest = if command < 0 { -magnitude } else { magnitude }

  // The range needn't end on a level, and then the one on the command's other side is next nearest.
  if nearest > output.high { return nearest - resolution }
  if nearest < output.low { return nearest + resolution }
  nearest
}

// The lowest and the highest levels in the output range.
pub fn outer_levels(output: Limits, resolution: Resolution) -> Limits {
  require has_level(output, resolution)

  // Rule 10: the drive sends each of these for some command, and never anything beyond them.
  claim is_nearest_level(result.low, output.low, resolution, output)
  claim is_nearest_level(result.high, output.high, resolution, output)
  claim every word in output.low..=output.high {
    if is_level(word, resolution, output) { result.low <= word <= result.high }
  }

  Limits {
    low: nearest_level(output.low, resolution, output),
    high: nearest_level(output.high, resolution, output),
  }
}
