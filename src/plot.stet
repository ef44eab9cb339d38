// Draws a recording as an SVG picture: a strip of saturation marks and four panels, on one time
// axis.
import markup
import ./axis { Axis, Tick }
import ./controller { Limits, Saturation }
import ./marks { marked_steps }
import ./recording { Column, Extent, Recording }
import ./summary { Settings }

// The layout, in pixels.
const page_width = 1120
const left = 80
const right = 1080
const usual_font_size = 13
const small_font_size = 11
const line_height = 18
const heading_height = 34
const mark_height = 11

// The most characters that the line about the signals can have at the usual size, and still fit in
// a wide font such as DejaVu Sans. With a drive's levels, it can have 158.
const max_usual_signals_length = 130

const limit_color = "#6b7280"

table Panel  | title: Str   | height: Int {
  speed      | "Speed"      | 220
  command    | "Command"    | 140
  integrator | "Integrator" | 140
  load       | "Load"       | 140
}

// Each is drawn over those before it in its panel. `class` names its path in the SVG.
table Signal | panel: Panel | class: Str   | label: Str          | color: Str {
  speed      | :speed       | "speed"      | "actual"            | "#14509e"
  target     | :speed       | "target"     | "target"            | "#111827"
  sent       | :command     | "command"    | "sent to the motor" | "#1f2937"
  integrator | :integrator  | "integrator" | "after the step"    | "#0b7a55"
  load       | :load        | "load"       | "load torque"       | "#7b3fb0"
  friction   | :load        | "friction"   | "friction"          | "#b7791f"
}

fn Signal.extent(self, column: Column) -> Extent {
  match self {
    :target => column.target
    :speed => column.speed
    :sent => column.sent
    :integrator => column.integrator
    :load => column.load
    :friction => column.friction
  }
}

fn Panel.signals(self) -> List<Signal> { Signal.all.filter(signal => signal.panel == self) }

// The limits that a panel's signal is held to, and their name.
fn Panel.limits(self, recording: Recording) -> (Limits, Text)? {
  match self {
    :command => (recording.setup.tuning.output, "output range")
    :integrator => (recording.setup.tuning.clamp, "clamp")
    :speed | :load => none
  }
}

pub fn svg(recording: Recording) -> Text uses nothing {
  var parts = List<Html>(), y = 34
  parts.push(
    "<text x='{left}' y='{y}' font-size='20' font-weight='bold'>Noisy load torture test</text>\n"
  )
  y += 6
  add_lines(edit parts, edit y, summary.results(recording))

  y += heading_height
  parts.push(draw_saturation_strip(recording, top: y))
  y += 2 * mark_height

  for panel in Panel.all {
    y += heading_height
    parts.push(draw_panel(recording, panel, top: y))
    y += panel.height
  }

  y += line_height
  for tick in time_ticks(recording) {
    parts.push(
      "<text x='{pixel(tick.position)}' y='{y}' text-anchor='middle'>{tick.label} s</text>\n"
    )
  }

  y += line_height
  settings = summary.settings(recording.setup)
  add_lines(edit parts, edit y, settings.lines(), settings_font_size(settings))
  if recording.steps_per_column > 1 {
    note = "Drawn {summary.steps_text(recording.steps_per_column)} at a time, "
      + "with their extremes, and marked if any of them saturated"
    add_lines(edit parts, edit y, [note])
  }

  y += line_height

  page: Html = """
    <svg xmlns='http://www.w3.org/2000/svg' width='{page_width}' height='{y}' viewBox='0 0 {page_width} {y}' font-family='sans-serif' font-size='12' fill='#374151'>
    <title>Noisy load torture test</title>
    <rect width='{page_width}' height='{y}' fill='white'/>
    {parts}</svg>

    """
  page.xml()
}

fn settings_font_size(settings: Settings) -> Int {
  if settings.signals.size > max_usual_signals_length { small_font_size } else { usual_font_size }
}

fn add_lines(edit parts: List<Html>, edit y: Int, lines: [Text], font_size: Int = usual_font_size) {
  for line in lines {
    y += line_height
    parts.push("<text x='{left}' y='{y}' font-size='{font_size}'>{line}</text>\n")
  }
}

fn time_axis(recording: Recording) -> Axis {
  Axis { low: 0.0, high: recording.setup.seconds(), start: F64(left), end: F64(right) }
}

// Every panel's grid and the labels under the last panel use these, so that they line up.
fn time_ticks(recording: Recording) -> List<Tick> { time_axis(recording).ticks(10) }

fn step_edge(recording: Recording, step: Int) -> F64 {
  pixel(time_axis(recording).position(F64(step) / recording.setup.rate))
}

fn pixel(position: F64) -> F64 { position.round_to(2) }

fn draw_panel(recording: Recording, panel: Panel, top: Int) -> Html {
  bottom = top + panel.height
  Scale { axis, limits } = choose_scale(recording, panel, top, bottom)

  // Each of these is drawn over those before it.
  var parts = List<Html>()
  add_grid(edit parts, recording, axis)
  add_shading(edit parts, recording, top, bottom)
  add_traces(edit parts, recording, panel, axis)
  add_limits(edit parts, limits, axis)

  frame(panel.title, panel_legend(recording, panel, limits), parts, top, panel.height)
}

// A panel's vertical axis, and the values of the limits that it has room for.
data Scale { axis: Axis, limits: List<F64> }

fn choose_scale(recording: Recording, panel: Panel, top: Int, bottom: Int) -> Scale {
  var extent = Extent.at(0.0)
  for signal in panel.signals() {
    extent = extent.joined(recording.extent(column => signal.extent(column)))
  }

  limits = limits_in_view(recording, panel, extent)
  for limit in limits { extent = extent.joined(Extent.at(limit)) }
  Scale { axis: Axis.covering(extent.low, extent.high, start: F64(bottom), end: F64(top)), limits }
}

// A limit that the signal stays far from is left out, since showing it would flatten the trace.
fn limits_in_view(recording: Recording, panel: Panel, extent: Extent) -> List<F64> {
  (limits, _) = panel.limits(recording) else return []
  format = recording.setup.signal_format
  reach = 4.0 * max(extent.high, -extent.low)
  [format.value(limits.low), format.value(limits.high)].filter(limit => limit.abs() <= reach)
}

fn add_grid(edit parts: List<Html>, recording: Recording, values: Axis) {
  for tick in time_ticks(recording) {
    parts.push("<path stroke='#e5e7eb' d='M{pixel(tick.position)} {values.end}V{values.start}'/>\n")
  }

  for tick in values.ticks(7) {
    y = pixel(tick.position)
    parts.push("<path stroke='#e5e7eb' d='M{left} {y}H{right}'/>\n")
    parts.push("<text x='{left - 8}' y='{y}' dy='4' text-anchor='end'>{tick.label}</text>\n")
  }
}

fn add_shading(edit parts: List<Html>, recording: Recording, top: Int, bottom: Int) {
  for side in Saturation.all {
    path = mark_path(recording, side, top, bottom)
    parts.push("<path fill='{color(side)}' fill-opacity='0.13' d='{path}'/>\n")
  }
}

// A fast signal fills a solid band, so each trace lets those under it show through. Its width
// doesn't scale, since Chromium builds a line thinner than a pixel up to a solid color.
fn add_traces(edit parts: List<Html>, recording: Recording, panel: Panel, axis: Axis) {
  for layer, signal in panel.signals() {
    opacity = if layer == 0 { 1.0 } else { 0.7 }
    parts.push("""
      <path class='{signal.class}' fill='none' stroke='{signal.color}' opacity='{opacity}' stroke-width='1.4' vector-effect='non-scaling-stroke' stroke-linejoin='round' d='{trace_path(recording, signal, axis)}'/>

      """)
  }
}

// A staircase, since each value holds for a whole step. It visits both extremes of each column.
fn trace_path(recording: Recording, signal: Signal, axis: Axis) -> Text {
  var y = pixel(axis.position(signal.extent(recording.columns[0]).low))
  var path = "M{left} {y}"
  for index, column in recording.columns {
    extent = signal.extent(column)
    low = pixel(axis.position(extent.low))
    high = pixel(axis.position(extent.high))
    if low == y and high == y { continue }

    path.add("H{step_edge(recording, recording.column_start(index))}")
    nearer_first = if (low - y).abs() <= (high - y).abs() { [low, high] } else { [high, low] }
    for next in nearer_first {
      if next != y { path.add("V{next}") }
      y = next
    }
  }

  path + "H{right}"
}

fn add_limits(edit parts: List<Html>, limits: [F64], axis: Axis) {
  for limit in limits {
    y = pixel(axis.position(limit))
    parts.push(
      "<path class='limit' stroke='{limit_color}' stroke-dasharray='5 4' d='M{left} {y}H{right}'/>\n"
    )
  }
}

fn panel_legend(recording: Recording, panel: Panel, drawn_limits: [F64]) -> List<Html> {
  var legend = panel.signals().map(signal => legend_entry(signal.color, "━ {signal.label}"))
  if not drawn_limits.is_empty() and panel.limits(recording) is some((_, name)) {
    legend.push(legend_entry(limit_color, "- - {name}"))
  }

  legend
}

fn legend_entry(fill: Str, label: Str) -> Html { "<tspan dx='16' fill='{fill}'>{label}</tspan>" }

fn frame(title: Str, legend: List<Html>, parts: List<Html>, top: Int, height: Int) -> Html {
  """
    <g>
    <text x='{left}' y='{top - 8}'><tspan font-size='14' font-weight='bold'>{title}</tspan>{legend}</text>
    <rect x='{left}' y='{top}' width='{right - left}' height='{height}' fill='none' stroke='#b6bdc8'/>
    {parts}</g>

    """
}

table color(side: Saturation) -> Str {
  :high => "#d92d20"
  :low  => "#0e90d2"
}

// A row of marks for each end of the output range. Their outlines keep a single step visible, even
// when it's much narrower than a pixel.
fn draw_saturation_strip(recording: Recording, top: Int) -> Html {
  var parts = List<Html>(), legend = List<Html>()
  for row, side in Saturation.all {
    y = top + row * mark_height
    legend.push(legend_entry(color(side), "■ at the {side.name} limit"))
    parts.push("""
      <path class='saturated-{side.name}' fill='{color(side)}' stroke='{color(side)}' stroke-width='0.8' d='{mark_path(recording, side, y + 1, y + mark_height - 1)}'/>

      """)
  }

  frame("Saturated", legend, parts, top, 2 * mark_height)
}

// A rectangle over each stretch of steps that's marked on this side.
fn mark_path(recording: Recording, side: Saturation, top: Int, bottom: Int) -> Text {
  var path = ""
  for stretch in marked_steps(recording, side) {
    start = step_edge(recording, stretch.start)
    path.add("M{start} {top}H{step_edge(recording, stretch.end)}V{bottom}H{start}Z")
  }

  path
}
