fn speed_after(speed: F64, command: F64, load: F64, friction: F64) -> F64 {
  var motor = Motor { inertia: 2.0, speed }
  motor.advance(command, Torques { load, friction }, 0.5)
  motor.speed
}

test "the speed changes by the net torque over the inertia" {
  expect speed_after(1.0, command: 8.0, load: 3.0, friction: 1.0) == 2.0
  expect speed_after(-4.0, command: 0.0, load: -3.0, friction: 1.0) == -3.0
}

test "friction stops a slow rotor, and holds it against a weak command" {
  expect speed_after(each(0.1, -0.1), command: 0.0, load: 0.0, friction: 9.0) == 0.0
  expect speed_after(0.0, command: each(8.0, -8.0), load: 0.0, friction: 9.0) == 0.0
}

test "the torques stay within their strengths, and move a little at each step" (seed: u64) {
  disturbance = Disturbance { load: 2.0, friction: 0.5, slowness: 200.0, seed }
  for step in 0..400 {
    now = disturbance.at(step)
    next = disturbance.at(step + 1)
    expect now.load.abs() <= 2.0 and 0.0 <= now.friction <= 0.5
    expect (next.load - now.load).abs() < 0.1 and (next.friction - now.friction).abs() < 0.0125
  }
}

test "the load wanders over most of its range, and the friction doesn't follow it" {
  disturbance = Disturbance { load: 1.0, friction: 2.0, slowness: 10.0, seed: each(u64(0), 1, 2) }
  torques = List.filled_by(5000, step => disturbance.at(step))
  expect torques.any(now => now.load > 0.8) and torques.any(now => now.load < -0.8)
  expect 2000 < torques.count(now => (now.load > 0.0) == (now.friction > 1.0)) < 3000
}

test "twice the slowness takes twice as long over the same path" (seed: u64, step: u16) {
  quick = Disturbance { load: 1.0, friction: 1.0, slowness: 50.0, seed }
  expect Disturbance { ..quick, slowness: 100.0 }.at(2 * Int(step)) == quick.at(step)
}
