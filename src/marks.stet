// Chooses which steps the picture marks as saturated. This choice is proved, while plot.stet's
// drawing of it is only tested.
import ./controller { Saturation }
import ./recording { Recording }

// From `start` up to, but not including, `end`.
pub data Stretch { start: Int, end: Int }

pub fn marked_steps(recording: Recording, side: Saturation) -> List<Stretch> {
  spec width = recording.steps_per_column

  // Rule 6: every step that saturated on this side is under a mark.
  claim every step, sample in recording.samples {
    if sample.saturation == side { result.any(stretch => stretch.start <= step < stretch.end) }
  }

  // A step is marked only if it saturated on this side, or shares its column with one that did.
  claim every stretch in result {
    0 <= stretch.start < stretch.end <= recording.setup.steps
      and every covered in stretch.start..stretch.end {
        any step, sample in recording.samples {
          step / width == covered / width and sample.saturation == side
        }
      }
  }

  flagged = stretches(recording.columns.map(column => column.is_saturated(side)))
  marked = flagged.map(columns => steps_in(recording, columns))

  prove every step, sample in recording.samples {
    if sample.saturation == side { marked.any(stretch => stretch.start <= step < stretch.end) }
  } by {
    if flagged.find_where(columns => columns.start <= step / width < columns.end) is some(at) {
      prove marked[at].start <= step < marked[at].end
    }
  }

  prove every at, stretch in marked {
    every step in stretch.start..stretch.end { recording.columns[step / width].is_saturated(side) }
  } by {
    prove flagged[at].start <= step / width < flagged[at].end
  }

  marked
}

// The steps that a stretch of columns covers.
fn steps_in(recording: Recording, columns: Stretch) -> Stretch {
  claim if 0 <= columns.start < columns.end <= recording.columns.size {
    0 <= result.start < result.end <= recording.setup.steps
  }

  claim every step in 0..recording.setup.steps {
    (result.start <= step < result.end)
      == (columns.start <= step / recording.steps_per_column < columns.end)
  }

  Stretch { start: recording.column_start(columns.start), end: recording.column_start(columns.end) }
}

// Each unbroken stretch of flags that are set.
fn stretches(flags: [Bool]) -> List<Stretch> {
  // Every flag that's set is covered, and no other is.
  claim every at in 0..flags.size {
    if flags[at] { result.any(stretch => stretch.start <= at < stretch.end) }
  }

  claim every stretch in result {
    0 <= stretch.start < stretch.end <= flags.size
      and every at in stretch.start..stretch.end { flags[at] }
  }

  var found = List<Stretch>(), start = 0
  for at, is_set in flags {
    if not is_set {
      if start < at { found.push(Stretch { start, end: at }) }
      start = at + 1
    }
  }

  if start < flags.size { found.push(Stretch { start, end: flags.size }) }
  found
}
