// Measures how well one run held each of its targets, in memory that doesn't grow with its length.
import ./simulation { Setup, Simulation }

// In the order that a report gives them.
pub table Figure | label: Str {
  overshoot      | "overshoot"
  settling       | "settling"
  held_error     | "held error"
  clipped_steps  | "clipped steps"
}

// A number of words or steps. Only settling can be `unsettled`, which a report calls "never".
pub type Value = measured(Size) | unsettled

pub fn Value.is_worse_than(self, other: Value) -> Bool {
  :measured(other_amount) = other else return false
  :measured(amount) = self else return true
  amount > other_amount
}

// One target's figures, from the speeds that the controller read in its share of the run.
pub data Figures {
  overshoot: Size,   // in words
  settling: Value,   // in steps
  held_error: Size,  // in words
  clipped_steps: Size,
}

pub fn Figures.value(self, figure: Figure) -> Value {
  match figure {
    :overshoot => :measured(@overshoot)
    :settling => @settling
    :held_error => :measured(@held_error)
    :clipped_steps => :measured(@clipped_steps)
  }
}

// Runs the whole test, and returns each target's figures. The band is in words.
pub fn measure(setup: Setup, band: Int) -> List<Figures> uses nothing {
  require setup.targets.size <= setup.steps

  var simulation = Simulation(setup), figures = List<Figures>()
  for share in 0..setup.targets.size {
    steps = share_start(setup, share + 1) - share_start(setup, share)
    figures.push(measure_share(edit simulation, steps, band))
  }

  figures
}

// The first step that has this target. One past the last target, it's the end of the run.
fn share_start(setup: Setup, share: Int) -> Int {
  share.mul_div(setup.steps, setup.targets.size, :ceiling) else panic("a share is inside the run")
}

fn measure_share(edit simulation: Simulation, steps: Size, band: Int) -> Figures {
  require steps >= 1

  var first_side = 0, overshoot = 0, steps_to_settle = 0, held_error = 0, clipped_steps = 0
  for step in 0..steps {
    sample = simulation.step() else panic("the shares add up to the run")
    offset = sample.reading.word - sample.target
    distance = offset.abs()

    // A share that starts on its target has neither side, so both count as beyond it.
    if step == 0 { first_side = offset.sign() }
    if offset.sign() != first_side { overshoot = max(overshoot, distance) }
    if distance > band { steps_to_settle = step + 1 }
    if step >= steps / 2 { held_error = max(held_error, distance) }
    if sample.reading.is_clipped { clipped_steps += 1 }
  }

  settling: Value = if steps_to_settle == steps { :unsettled } else { :measured(steps_to_settle) }
  Figures { overshoot, settling, held_error, clipped_steps }
}
