// A drive that can only give the motor certain levels: the whole multiples of its resolution.
must not panic

import ./controller { Limits }
import ./fixed { Word }

pub type Resolution = Word where it >= 1

pub fn has_level(output: Limits, resolution: Resolution) -> Bool {
  output.high - Int(output.high).floor_mod(resolution) >= output.low
}

// A tie goes away from zero. Only the levels in the output range count.
pub fn nearest_level(command: Word, resolution: Resolution, output: Limits) -> Word {
  require output.low <= command <= output.high, has_level(output, resolution)

  magnitude = (Int(command).abs() + resolution / 2) / resolution * resolution
  nearest = if command < 0 { -magnitude } else { magnitude }

  // The range needn't end on a level, and then the one on the command's other side is next nearest.
  if nearest > output.high { return nearest - resolution }
  if nearest < output.low { return nearest + resolution }
  nearest
}
