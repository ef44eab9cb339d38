fn speed_after(speed: F64, command: F64, load: F64, friction: F64) -> F64 {
  var motor = Motor { inertia: 2.0, speed }
  motor.advance(command, Torques { load, friction }, 0.5)
  motor.speed
}

test "the speed changes by the net torque over the inertia" {
  expect speed_after(1.0, command: 8.0, load: 3.0, friction: 1.0) == 2.0
  expect speed_after(-4.0, command: 0.0, load: -3.0, friction: 1.0) == -3.0
}

test "friction stops a slow rotor, and holds it against a weak command" {
  expect speed_after(each(0.1, -0.1), command: 0.0, load: 0.0, friction: 9.0) == 0.0
  expect speed_after(0.0, command: each(8.0, -8.0), load: 0.0, friction: 9.0) == 0.0
}

test "the torques stay within their strengths, and move a little at each step" (seed: u64) {
  disturbance = Disturbance { load: 2.0, friction: 0.5, slowness: 200.0, seed }
  for step in 0..400 {
    now = disturbance.at(step)
    next = disturbance.at(step + 1)
    expect now.load.abs() <= 2.0 and 0.0 <= now.friction <= 0.5
    expect (next.load - now.load).abs() < 0.1 and (next.friction - now.friction).abs() < 0.0125
  }
}

test "the load wanders over most of its range, and the friction doesn't follow it" {
  disturbance = Disturbance { load: 1.0, friction: 2.0, slowness: 10.0, seed: each(u64(0), 1, 2) }
  torques = List.filled_by(5000, step => disturbance.at(step))
  expect torques.any(now => now.load > 0.8) and torques.any(now => now.load < -0.8)
  expect 2000 < torques.count(now => (now.load > 0.0) == (now.friction > 1.0)) < 3000
}

test "twice the slowness takes twice as long over the same path" (seed: u64, step: u16) {
  quick = Disturbance { load: 1.0, friction: 1.0, slowness: 50.0, seed }
  expect Disturbance { ..quick, slowness: 100.0 }.at(2 * Int(step)) == quick.at(step)
}

// Rule 7. Developers save seeds, so a change that fails this would change runs that they rely on.
fn saved_torques(seed: u64, step: Int) -> (F64, F64) {
  torques = Disturbance { load: 1.3, friction: 0.25, slowness: 800.0, seed }.at(step)
  (torques.load, torques.friction)
}

test "a seed gives the torques that it always has" {
  expect saved_torques(0, 500) == (0.44529263420953014, 0.10944018008253686)
  expect saved_torques(1, 0) == (-0.17479685332781564, 0.03292384521944078)
  expect saved_torques(1, 1234) == (0.11696558899230143, 0.06828336664107801)
  expect saved_torques(7, 1234) == (-0.09464345953592818, 0.20550513475804633)
  expect saved_torques(4294967297, 1234) == (-0.21420920368101543, 0.19690752376710183)
  expect saved_torques(u64.max_value(), 999_999_999_999)
    == (-1.0128866683220266, 0.17546650200825498)
}
