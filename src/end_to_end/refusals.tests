// Options that end the command with 2. options.tests has more of the reasons, and their wording.
import server/scenarios { CommandResult, read_file, run_command }
import ../fixtures { FourBitTargets }
import ../main { with_tool }

test "a bad option is named, and ends the run with 2" with scenarios {
  with_tool(() => {
    expect run_command("--kb -1")
      == CommandResult { exit_code: 2, stderr: "torture: --kb -1 is negative\n" }
    for (name, value) in [
      ("--gain-format", "Q15"),
      ("--kp", "fast"),
      ("--ki", "1e-400"),
      ("--clamp", "1.."),
      ("--target", "1,"),
      ("--inertia", "0"),
      ("--inertia", "NaN"),
      ("--load", "-1"),
      ("--rate", "1e300"),
      ("--steps", "0"),
      ("--resolution", "fine"),
    ] {
      result = run_command("{name} {value}")
      expect result.exit_code == 2 and result.stdout == "" and result.stderr.contains(name)
    }
  })
}

test "a report with a bad option is refused before it starts" with scenarios {
  (arguments, name) = each(
    ("--report --band 0.1 --seed 18446744073709551615 --seeds 2", "--seeds"),
    ("--report --band 0.1 --steps 3", "--target"),
    ("--report --band 0.1 --seeds 0", "--seeds"),
    ("--report --band 0.1 --max-settling -1ms", "--max-settling"),
    ("--report", "--band"),
    ("--band 0.1", "--band"),
  )

  with_tool(() => {
    result = run_command(arguments)
    expect result.exit_code == 2 and result.stdout == "" and result.stderr.contains(name)
  })
}

test "a refusal gives its reason" with scenarios {
  (arguments, reason) = each(
    ("--seeds 20", "needs --report"),
    ("--output-range 0.3..0.4 --resolution 0.25", "has no multiple"),
  )

  with_tool(() => {
    result = run_command(arguments)
    expect result.exit_code == 2 and result.stdout == "" and result.stderr.contains(reason)
  })
}

test "a resolution that no drive could have is refused" with scenarios {
  (range, resolution) = each(("1", "0"), ("1", "-0.25"), ("0.3..0.4", "0.25"))
  mode = each("", "--report --band 0.1")
  with_tool(() => {
    result = run_command("--output-range {range} --resolution {resolution} {mode}")
    expect result.exit_code == 2 and result.stdout == "" and result.stderr.contains("--resolution")
  })
}

test "a second --target is refused, in a plain run or a report" with scenarios {
  mode = each("", "--report --band 0.1 --max-overshoot 0.07")
  with_tool(() => {
    expect run_command("{mode} --load 0.6 --target 0.8 --target 0.1") == CommandResult {
      exit_code: 2,
      stderr: "torture: --target can be given only once: "
        + "targets go in one list with commas, such as 0.5,-0.25\n",
    }
  })
}

data TargetUse { targets: FourBitTargets, is_joined: Bool }
type TargetUses = List<TargetUse> where 1 <= it.size <= 3

test "every target that's written is judged, or else the report is refused" (given: TargetUses)
    with scenarios {
  arguments = given.map(one => {
    list = one.targets.map(target => "{target}").join(",")
    if one.is_joined { "--target={list}" } else { "--target {list}" }
  })

  with_tool(() => {
    result = run_command("--report --band 99 {arguments.join(" --seed 2 ")} --steps 4")
    if given.size == 1 {
      expect result.exit_code == 0 and result.stdout.count("overshoot") == given[0].targets.size
    } else {
      expect result.exit_code == 2 and result.stdout == "" and result.stderr.contains("--target")
    }
  })
}

test "a file that's named --target isn't a second one" with scenarios {
  with_tool(() => {
    expect run_command("--steps 5 --target 0.5 --out=--target").exit_code == 0
    expect read_file("--target") is not none
  })
}
