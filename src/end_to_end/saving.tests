// Where the picture goes, and what happens if it can't be saved.
import server/scenarios { CommandResult, main_host, read_file, run_command, write_file }
import ../main { with_tool }

test "the picture is printed or saved, and depends only on the options and the seed"
    with scenarios {
  with_tool(() => {
    printed = run_command("--steps 200 --seed 7").stdout
    expect printed.starts_with("<svg ") and printed.ends_with("</svg>\n")
    expect run_command("--steps 200 --seed 7 -o run.svg").stdout == ""
    expect read_file("run.svg") == printed
    expect run_command("--steps 200 --seed 8").stdout.replace("seed 8", "seed 7") != printed
  })
}

test "a saved picture is the one that the same options print, with the same summary"
    with scenarios {
  with_tool(() => {
    printed = run_command("--kb 0 --seed 7")
    expect printed.stderr.contains("Speed error: 0.25357 RMS")
    expect run_command("--kb 0 --seed 7 -o run.svg")
      == CommandResult { exit_code: 0, stderr: printed.stderr }
    expect read_file("run.svg") == printed.stdout
  })
}

test "a picture that can't be saved ends the run with 1" with scenarios {
  arguments = each("--steps 5 -o missing/run.svg", "--report --band 0.1 -o missing/worst.svg")
  with_tool(() => {
    result = run_command(arguments)
    expect result.exit_code == 1 and result.stdout == ""
    expect result.stderr.contains("no such file or folder")
  })
}

// The longest run takes days, so this ends in time only if the run never starts.
test "whatever keeps the picture from being saved, no time is spent on the run" with scenarios {
  (path, reason) = each(
    ("missing/run.svg", "no such file or folder"),
    ("pictures", "it's a folder"),
    ("notes.txt/run.svg", "it isn't a folder"),
    ("locked.svg", "access is denied"),
  )
  mode = each("", "--report --band 0.1")

  with_tool(() => {
    for name in ["pictures/old.svg", "notes.txt", "locked.svg"] { write_file(name, "old") }
    main_host().edit_disk(disk => { disk.denied = ["locked.svg"] })

    result = run_command("--steps 1000000000000 -o {path} {mode}")
    expect result.exit_code == 1 and result.stdout == ""
    expect result.stderr == "torture: \"{path}\": {reason}\n"
    expect read_file("locked.svg") == "old"
  })
}

test "a report whose picture is lost ends with 1, whatever the verdict" with scenarios {
  arguments = "--report --steps 200 --band {each("0", "9")}"
  with_tool(() => {
    usual = run_command(arguments)
    main_host().edit_disk(disk => { disk.free_bytes = 1000 })

    result = run_command("{arguments} -o worst.svg")
    expect result.exit_code == 1 and result.stdout == usual.stdout
    expect result.stderr.starts_with("torture: \"worst.svg\": ")
    expect result.stderr.ends_with(usual.stderr) and read_file("worst.svg") is none
  })
}
