// The world outside the controller: a rotor, and the torques that disturb it. This is physics and
// not firmware, so it's in floating point. Torques are in the same unit as the command.
import extra/perlin

// These bounds are far beyond any motor's. They keep every speed finite, however long the run.
pub type Positive = F64 where 1e-12 <= it <= 1e12, "has to be from 1e-12 to 1e12"
pub type Strength = F64 where 0.0 <= it <= 1e12, "has to be from 0 to 1e12"

// `load` and `friction` are the most that each can reach. `slowness` is about the number of steps
// from one of their peaks to the next.
pub data Disturbance { load: Strength, friction: Strength, slowness: F64, seed: u64 }
  where slowness >= 1.0

// A positive load pulls the rotor backward. Friction opposes motion in either direction.
pub data Torques { load: F64, friction: F64 }

// The load and the friction follow two lines across one field of noise, too far apart to be
// related.
const load_line = 0.37
const friction_line = 101.71

pub fn Disturbance.at(self, step: Int) -> Torques {
  noise = perlin.Noise { grid_spacing: 1.0, seed: @seed, octaves: 2, gain: 0.3 }
  position = F64(step) / @slowness
  Torques {
    load: @load * noise.sample(position, load_line),
    friction: @friction * (1.0 + noise.sample(position, friction_line)) / 2.0,
  }
}

pub data Motor { inertia: Positive, speed: F64 = 0.0 }

pub fn Motor.advance(edit self, command: F64, torques: Torques, seconds: F64) {
  // Friction only ever takes the rotor toward rest, from the speed that it would have without it.
  spec unbraked = old @speed + (command - torques.load) * (seconds / (old @inertia))
  claim if 0.0 <= torques.friction <= 1e12 and 0.0 <= seconds <= 1e12 and unbraked.abs() <= 1e55 {
    min(unbraked, 0.0) <= @speed <= max(unbraked, 0.0)
  }

  speed_per_torque = seconds / @inertia
  without_friction = @speed + (command - torques.load) * speed_per_torque

  // Friction can stop the rotor and hold it, but can't turn it the other way.
  braking = torques.friction * speed_per_torque
  @speed = without_friction - without_friction.clamp(-braking, braking)
}
