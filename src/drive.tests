import ./fixtures { widest }
import ./model

const wide = Limits { low: -1000, high: 1000 }

test nearest_level {
  24, 10, wide  => 20
  25, 10, wide  => 30
  -24, 10, wide => -20
  -25, 10, wide => -30
  4, 10, wide   => 0
  7, 5, wide    => 5
  8, 5, wide    => 10
  -7, 1, wide   => -7
}

test "a level outside the output range gives way to the nearest one inside it" {
  expect nearest_level(95, 10, Limits { low: -95, high: 95 }) == 90
  expect nearest_level(-95, 10, Limits { low: -95, high: 95 }) == -90
  expect nearest_level(1, 10, Limits { low: 1, high: 95 }) == 10
  expect nearest_level(-1, 10, Limits { low: -95, high: -1 }) == -10
  expect nearest_level(1000, 1001, wide) == 0
}

test "the levels at the ends of a word don't overflow it" {
  expect nearest_level(widest.high, 2, widest) == widest.high - 1
  expect nearest_level(widest.low, 2, widest) == widest.low
  expect nearest_level(widest.low, 3, widest) == widest.low + 2
  expect nearest_level(widest.low, widest.high, widest) == -widest.high
}

test "every small drive agrees with a search through its levels" {
  resolution = each(1..=14)
  for low in -12..=12 {
    for high in low..=12 {
      output = Limits { low, high }
      levels = model.levels_in(output, resolution)
      expect has_level(output, resolution) == not levels.is_empty()
      if levels.is_empty() { continue }
      for command in low..=high {
        best = levels.sorted_by(level => ((level - command).abs(), -level.abs()))[0]
        expect nearest_level(command, resolution, output) == best
      }
    }
  }
}
