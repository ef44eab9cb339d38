// These tests read the picture as a person would, by its labels, and compare it with the run.
import ./controller { Tuning }
import ./fixtures { all_samples, calm_setup, lopsided_setup, one, stormy_setup }
import ./motor { Disturbance }
import ./q_format { QFormat }
import ./recording { record }
import ./simulation { Sample, Setup }

fn between(text: Str, before: Str, after: Str) -> Text {
  rest = text.cut_text(before).1 else panic("there's no {before}")
  rest.cut_text(after).0
}

fn number(text: Str) -> F64 { text.to_float() else panic("{text} isn't a number") }

data Point { x: F64, y: F64 }

fn attribute(element: Str, name: Str) -> Text { between(element, " {name}='", "'") }

// Each element has a line to itself.
fn elements(picture: Str, part: Str) -> List<Text> {
  picture.lines().filter(line => line.contains(part)).map(line => "{line}")
}

fn only_element(picture: Str, part: Str) -> Text {
  [element] = elements(picture, part) else panic("there isn't exactly one {part}")
  element
}

fn panel_titled(picture: Str, title: Str) -> Text {
  panel = picture.split_text("<g>").first_where(part => part.contains("'bold'>{title}</tspan>"))
    else panic("there's no panel for {title}")
  panel.cut_text("</g>").0
}

// The top and the bottom of a panel's frame.
fn frame_of(panel: Str) -> (F64, F64) {
  rectangle = only_element(panel, "<rect")
  top = number(attribute(rectangle, "y"))
  (top, top + number(attribute(rectangle, "height")))
}

fn legend_color(panel: Str, label: Str) -> Text {
  entry = panel.split_text("<tspan").first_where(part => part.contains(" {label}</tspan>"))
    else panic("the legend has no {label}")
  attribute(entry, "fill")
}

fn shapes(picture: Str, class: Str) -> List<List<Point>> {
  corners(only_element(picture, "class='{class}'"))
}

// The corners of each shape in a path, whose commands are M, H, V and Z.
fn corners(element: Str) -> List<List<Point>> {
  path = attribute(element, "d")
  var found = List<List<Point>>(), at = Point { x: 0.0, y: 0.0 }
  spaced = path.replace("Z", "").replace("M", ";M").replace("H", ";H").replace("V", ";V")
  for command in spaced.split(';') {
    if command.strip_prefix("M") is some(pair) {
      (x, y) = pair.cut(' ')
      at = Point { x: number(x), y: number(y else "") }
      found.push([])
    }

    if command.strip_prefix("H") is some(x) { at.x = number(x) }
    if command.strip_prefix("V") is some(y) { at.y = number(y) }
    if not command.is_empty() { found[found.size - 1].push(at) }
  }

  found
}

// A path's corners, with each y turned into a value by its panel's labels.
fn read_path(panel: Str, element: Str) -> List<Point> {
  labels = elements(panel, "text-anchor='end'")
  ys = labels.map(line => number(attribute(line, "y")))
  values = labels.map(line => number(between(line, "'>", "<")))
  last = labels.size - 1
  slope = (values[last] - values[0]) / (ys[last] - ys[0])
  corners(element)[0].map(point => Point { x: point.x, y: values[0] + (point.y - ys[0]) * slope })
}

fn read_trace(picture: Str, class: Str) -> List<Point> {
  panel = picture.split_text("<g>").first_where(part => part.contains("class='{class}'"))
    else panic("no panel has {class}")
  read_path(panel, only_element(panel, "class='{class}'"))
}

fn middle_of(step: Int, setup: Setup) -> F64 {
  80.0 + 1000.0 * (F64(step) + 0.5) / F64(setup.steps)
}

fn signal_values(sample: Sample) -> List<(Text, F64)> {
  [
    ("target", F64(sample.target) / F64(one)),
    ("speed", sample.speed),
    ("command", F64(sample.sent) / F64(one)),
    ("integrator", F64(sample.integrator) / F64(one)),
    ("load", sample.torques.load),
    ("friction", sample.torques.friction),
  ]
}

test "every trace shows its signal's value at every step" {
  setup = Setup { ..stormy_setup(2), targets: [one, -one / 2], steps: each(1, 7, 300) }
  signal = each(0..6)
  samples = all_samples(setup).map(sample => signal_values(sample)[signal])
  points = read_trace(svg(record(setup, 300)), samples[0].0)
  for step, (_, value) in samples {
    drawn = points.last_where(point => point.x < middle_of(step, setup)) else panic("it's blank")
    expect (drawn.y - value).abs() < 0.002
  }
}

test "a coarse drive's trace is on its levels, and the marks and limits are the controller's" {
  // The command is beyond its range of -1 to 1 at times, and 0.875 is the last level inside it.
  setup = Setup { ..stormy_setup(2), targets: [one, -one / 2], resolution: 7 * one / 8 }
  picture = svg(record(setup, 600))
  points = read_trace(picture, "command")
  marks = shapes(picture, "saturated-high")
  expect not marks.is_empty() and dashed_lines(panel_titled(picture, "Command")) == [-1.0, 1.0]
  for step, sample in all_samples(setup) {
    x = middle_of(step, setup)
    level = if Int(sample.command).abs() < 7 * one / 16 { 0 } else { Int(sample.command).sign() }
    drawn = points.last_where(point => point.x < x) else panic("it's blank")
    expect (drawn.y - 0.875 * F64(level)).abs() < 0.002
    expect marks.any(box => box[0].x < x < box[1].x) == (sample.saturation == :high)
  }
}

test "when steps share a column, the trace still reaches their extremes" {
  setup = stormy_setup(2)
  picture = svg(record(setup, 7))
  expect picture.contains("Drawn 86 steps at a time")
  points = read_trace(picture, "load")
  for step, sample in all_samples(setup) {
    start = 80.0 + 1000.0 * F64(step / 86 * 86) / 600.0
    drawn = points.filter(point => (point.x - start).abs() < 0.01)
    expect drawn.any(point => point.y < sample.torques.load + 0.002)
    expect drawn.any(point => point.y > sample.torques.load - 0.002)
  }
}

test "limits are drawn, unless they're too far from the signal" {
  setup = stormy_setup(2)
  expect svg(record(setup, 10)).count("class='limit'") == 4

  var loose = copy setup
  loose.tuning.clamp = Limits { low: -1000 * one, high: 1000 * one }
  expect svg(record(loose, 10)).count("class='limit'") == 2
}

// The values at which a panel has a dashed line right across it, to the nearest whole number.
fn dashed_lines(panel: Str) -> List<F64> {
  (top, bottom) = frame_of(panel)
  elements(panel, "stroke-dasharray").map(line => {
    ends = corners(line)[0]
    expect ends.map(end => end.x) == [80.0, 1080.0] and top < ends[0].y < bottom
    read_path(panel, line)[0].y.round()
  })
}

test "the dashed lines are at the output range and the clamp, and are named for them" {
  picture = svg(record(lopsided_setup(1), 600))
  command = panel_titled(picture, "Command")
  integrator = panel_titled(picture, "Integrator")
  expect dashed_lines(command) == [-200.0, 1000.0] and command.contains("- - output range<")
  expect dashed_lines(integrator) == [-100.0, 800.0] and integrator.contains("- - clamp<")
  expect not panel_titled(picture, each("Speed", "Load")).contains("stroke-dasharray")
}

test "a limit is drawn up to four times as far from zero as its signal gets" {
  (clamp, expected): (Limits, List<F64>) = each(
    (Limits { low: -400, high: 400 }, [-100.0, 100.0]),
    (Limits { low: -401, high: 400 }, [100.0]),
    (Limits { low: -400, high: 401 }, [-100.0]),
  )

  // The only step takes the integrator to 25, or to -25.
  lopsided = lopsided_setup(1)
  tuning = Tuning { ..lopsided.tuning, integral: 4096, back_calculation: 0, clamp }
  setup = Setup { ..lopsided, tuning, targets: [each(100, -100)], steps: 1 }
  expect dashed_lines(panel_titled(svg(record(setup, 1)), "Integrator")) == expected
}

test "the time axis is in seconds, from the start of the run to its end" {
  (rate, steps, last_label) = each((2000.0, 600, "0.3 s"), (0.5, 47, "90 s"), (1e5, 1, "0.00001 s"))
  picture = svg(record(Setup { ..lopsided_setup(1), rate, steps }, 7))
  labels = elements(picture, "text-anchor='middle'")
  expect labels.size >= 5 and labels[0].ends_with(">0 s</text>")
  expect labels[labels.size - 1].ends_with(">{last_label}</text>")
  for label in labels {
    step = number(between(label, "'>", " s</text>")) * rate
    x = attribute(label, "x")
    expect (number(x) - 80.0 - 1000.0 * step / F64(steps)).abs() < 0.01
    expect elements(picture, "<path stroke='#e5e7eb' d='M{x} ").count(line => line.contains("V"))
      == 4
  }
}

test "each trace is in its own panel, right across it, in the color of its name" {
  (class, title, label) = each(
    ("target", "Speed", "target"),
    ("speed", "Speed", "actual"),
    ("command", "Command", "sent to the motor"),
    ("integrator", "Integrator", "after the step"),
    ("load", "Load", "load torque"),
    ("friction", "Load", "friction"),
  )

  panel = panel_titled(svg(record(lopsided_setup(1), each(7, 600))), title)
  color = legend_color(panel, label)
  element = only_element(panel, "stroke='{color}'")
  expect attribute(element, "class") == class and attribute(element, "fill") == "none"
  expect number(attribute(element, "stroke-width")) >= 1.0

  [points] = corners(element) else panic("the trace is broken")
  (top, bottom) = frame_of(panel)
  expect points[0].x == 80.0 and points[points.size - 1].x == 1080.0
  expect points.all(point => top < point.y < bottom)
}

fn opacity(element: Str) -> F64 { number(attribute(element, "opacity")) }

test "the target can be seen where a chattering speed fills the panel around it" {
  picture = svg(record(Setup { ..calm_setup(), inertia: 0.001, steps: 4000 }, 4000))
  expect read_trace(picture, "speed").count(point => point.y > 0.6) > 1000
  expect read_trace(picture, "speed").count(point => point.y < 0.4) > 1000

  on_top = elements(panel_titled(picture, "Speed"), "class=").last() else panic("it's blank")
  expect attribute(on_top, "class") == "target" or opacity(on_top) < 1.0
}

// The red, green or blue of a spot on a white page that all of these traces pass through.
fn painted(traces: [Text], channel: Int) -> F64 {
  var level = 255.0
  for element in traces {
    digits = attribute(element, "stroke")[1 + 2 * channel..3 + 2 * channel].parse_digits(16)
    level += opacity(element) * (F64(digits else panic("it isn't a color")) - level)
  }

  level
}

test "every trace changes the color of a spot, even if the others in its panel cover it" {
  panel = each(Panel.all)
  traces = elements(panel_titled(svg(record(lopsided_setup(1), 7)), panel.title), "stroke-width")
  expect traces.size == panel.signals().size
  for element in traces {
    others = traces.filter(other => other != element)
    change = [0, 1, 2].map(channel => (painted(traces, channel) - painted(others, channel)).abs())
    expect change.any(levels => levels >= 40.0)
  }
}

test "the panels run down the page without overlapping" {
  picture = svg(record(lopsided_setup(1), each(7, 600)))
  var above = 0.0
  for title in ["Saturated", "Speed", "Command", "Integrator", "Load"] {
    (top, bottom) = frame_of(panel_titled(picture, title))
    expect above + 20.0 < top
    above = bottom
  }

  height = number(attribute(picture, "height"))
  expect picture.contains("viewBox='0 0 1120 {height}'") and above < height
  expect elements(picture, "<text").all(text => number(attribute(text, "y")) < height)
}

type Length = Int where 1 <= it <= 400

test "a step is marked exactly when the output saturated in its column" (
  seed: u64,
  steps: Length,
  max_columns: Length,
  is_chattering: Bool,
) {
  // With so little inertia the loop is unstable, and jumps from one limit to the other.
  setup = Setup { ..stormy_setup(seed), steps, inertia: if is_chattering { 0.001 } else { 0.1 } }
  samples = all_samples(setup)
  picture = svg(record(setup, max_columns))
  width = (steps + max_columns - 1) / max_columns
  for side in Saturation.all {
    boxes = shapes(picture, "saturated-{side.name}")
    for step in 0..steps {
      first = step / width * width
      column = samples[first..min(first + width, steps)]
      is_marked = boxes.any(box => box[0].x < middle_of(step, setup) < box[1].x)
      expect is_marked == column.any(sample => sample.saturation == side)
    }

    // A mark begins and ends on the edge of a step.
    for box in boxes {
      edges = box.map(corner => (corner.x - 80.0) / 1000.0 * F64(steps))
      expect edges.all(edge => (edge - edge.round()).abs() < 0.01 and edge < F64(steps) + 0.01)
    }
  }
}

// Whether these corners go around a rectangle from `top` to `bottom`.
fn is_rectangle(box: [Point], top: F64, bottom: F64) -> Bool {
  box.size == 4
    and box[0].x <= box[1].x
    and box.map(corner => corner.y) == [top, top, bottom, bottom]
    and box[2].x == box[1].x
    and box[3].x == box[0].x
}

test "each side's marks fill their own row of the strip, in the legend's color" {
  strip = panel_titled(svg(record(lopsided_setup(1), each(7, 600))), "Saturated")
  (top, bottom) = frame_of(strip)
  middle = (top + bottom) / 2.0
  expect bottom - top >= 20.0
  expect legend_color(strip, "at the high limit") != legend_color(strip, "at the low limit")

  (side, row_top, row_bottom) = each(("high", top, middle), ("low", middle, bottom))
  element = only_element(strip, "class='saturated-{side}'")
  expect attribute(element, "fill") == legend_color(strip, "at the {side} limit")
  expect not element.contains("opacity")

  boxes = corners(element)
  expect boxes.size > 0 and boxes.all(box => is_rectangle(box, row_top + 1.0, row_bottom - 1.0))
}

test "a lone saturated step that's too narrow to see still has an outline" {
  // Only the first step saturates, since it takes the motor most of the way to its target.
  setup = Setup { ..calm_setup(), inertia: 0.01, targets: [one / 5], steps: 50_000 }
  recording = record(setup, 50_000)
  expect recording.totals.saturated_high == 1

  element = only_element(svg(recording), "class='saturated-high'")
  expect corners(element).map(box => (box[0].x, box[1].x)) == [(80.0, 80.02)]
  expect attribute(element, "stroke") == attribute(element, "fill")
  expect number(attribute(element, "stroke-width")) >= 0.5
}

test "every panel is shaded from top to bottom wherever the strip is marked" {
  picture = svg(record(lopsided_setup(1), 600))
  panel = panel_titled(picture, each("Speed", "Command", "Integrator", "Load"))
  (top, bottom) = frame_of(panel)
  mark = only_element(picture, "class='saturated-{each("high", "low")}'")
  shade = only_element(panel, "<path fill='{attribute(mark, "fill")}'")
  expect 0.05 <= number(attribute(shade, "fill-opacity")) <= 0.3
  expect corners(shade).all(box => is_rectangle(box, top, bottom))
  expect corners(shade).map(box => (box[0].x, box[1].x))
    == corners(mark).map(box => (box[0].x, box[1].x))
}

test "the most extreme motors and loads are drawn inside the page" {
  strength = each(0.0, 5e-324, 1e-200, 1e12)
  setup = Setup {
    ..stormy_setup(1),
    targets: [each(0, one)],
    inertia: each(1e-12, 1e12),
    rate: each(1e-12, 1e12),
    steps: each(1, 50),
    disturbance: Disturbance { load: strength, friction: strength / 8.0, slowness: 1.0, seed: 1 },
  }

  picture = svg(record(setup, 20))
  expect not picture.contains("NaN") and not picture.contains("Infinity")
  height = number(between(picture, " height='", "'"))
  for signal in Signal.all {
    points = shapes(picture, signal.class)[0]
    expect points.all(point => 80.0 <= point.x <= 1080.0 and 0.0 < point.y < height)
  }
}

// A generous estimate in ems for DejaVu Sans, which is a common sans-serif and one of the widest.
fn text_width(text: Str) -> F64 {
  F64(text.bytes.sum(letter => if " ,.:-il".has(letter) { 37 } else { 64 })) / 100.0
}

type Digits = Int where 0 <= it <= 8

test "the line about the signals fits under the panels, however long its numbers" (
  digits: [Digits; 2],
) {
  fraction_bits = each(0, 16, 20, 31)
  clamp = -3 * 10.pow(digits[0])
  resolution = 3 * 10.pow(digits[1])
  calm = calm_setup()
  setup = Setup {
    ..calm,
    tuning: Tuning {
      ..calm.tuning,
      clamp: Limits { low: 7 * clamp, high: clamp },
      output: Limits { low: -7 * resolution, high: -resolution },
    },
    signal_format: QFormat { integer_bits: 32 - fraction_bits, fraction_bits },
    steps: 1,
    resolution,
  }

  element = only_element(svg(record(setup, 1)), ">Signals in ")
  line = between(element, "'>", "</text>")
  font_size = number(attribute(element, "font-size"))
  expect line == summary.settings(setup).signals and font_size >= 11.0
  expect number(attribute(element, "x")) + font_size * text_width(line) <= 1080.0
}
