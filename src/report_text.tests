import ./fixtures { FewSeeds, FourBitTargets, SpareSteps, four_bit_setup }
import ./model
import ./report { Criteria, judge }

test load_line {
  1.49999, 2.0 => "Load: reached only 1.5 of 2\n"
  0.0, 5e-324  => "Load: reached only 0 of 5e-324\n"
}

test "a report gives its strongest load exactly when that's under three quarters of --load" (
  seed: u32,
  targets: FourBitTargets,
  spare_steps: SpareSteps,
  seeds: FewSeeds,
) {
  (load, shown) = each((0.0, "0"), (4.0, "4"), (1.234567, "1.2346"), (1e12, "1000000000000"))
  var setup = four_bit_setup(seed, targets, spare_steps)
  setup.disturbance.load = load
  strongest = model.strongest_load_for(setup, seeds)

  text = render(judge(setup, Criteria { band: 2, seeds }))
  if strongest < 0.75 * load {
    lines = text.trim_end().lines()
    expect lines[lines.size - 2] == "Load: reached only {brief(strongest)} of {shown}"
    expect text.count("Load") == 1
  } else {
    expect not text.contains("Load")
  }
}
