// These tests run the real main on a simulated machine. The tests of each rule are in rules/.
import server/scenarios { CommandResult, run_command, start_command, write_file }
import ./command { full_plan, refusal, with_tool }

test "it prints each box and how many to pack" with scenarios {
  with_tool(() => {
    expect run_command("in --boxes 2 --limit 40lb --empty-box 1lb")
      == CommandResult { stdout: full_plan }
    expect run_command("in --boxes 2 --limit 40lb --empty-box 1lb --swaps 0").stdout == full_plan
  })
}

test "wrong options are refused" with scenarios {
  with_tool(() => {
    expect run_command("in --boxes 2 --limit 40")
      == refusal("--limit should be a weight in oz, lb, g or kg, as in 40lb")
    expect run_command("in --boxes 2 --limit 1lb --empty-box 16oz")
      == refusal("--limit leaves no weight for food")
    expect run_command("in --boxes 0 --limit 40lb").exit_code == 2
    for swaps in ["-1", "1.5", "two"] {
      refused = run_command("in --boxes 2 --limit 40lb --swaps {swaps}")
      expect refused.exit_code == 2 and refused.stdout == "" and refused.stderr.contains("--swaps")
    }

    expect run_command("in --boxes 2").exit_code == 2
    expect run_command("--help").stdout.contains("usage")
  })
}

test "a missing or wrong file is refused" with scenarios {
  with_tool(() => {
    expect run_command("x --boxes 2 --limit 40lb")
      == refusal(`"x/requirements.csv": no such file or folder`)
    write_file("in/households.csv", "diet,households\n,1\n")
    expect run_command("in --boxes 2 --limit 40lb")
      == refusal("households.csv: line 2: diet is blank")
  })
}

test "a reader that goes away ends the tool with 141" with scenarios {
  with_tool(() => {
    process = start_command("in --boxes 2 --limit 40lb")
    process.close_output()
    expect process.wait_for_exit(1m) == 141
  })
}

test "an option that's given twice is refused, even with the same value" with scenarios {
  (option, again) = each(
    ("--extra", "--extra Tuna"),
    ("--extra", "--extra Candy"),
    ("--boxes", "--boxes 2"),
    ("--limit", "--limit=25lb"),
    ("--empty-box", "--empty-box 1lb"),
    ("--swaps", "--swaps 0"),
    ("--effort", "--effort 1"),
  )
  once = "in --boxes 2 --limit 40lb --empty-box 1lb --swaps 0 --extra Candy --effort 1"
  with_tool(() => {
    expect run_command(once).exit_code == 0
    refused = run_command("{once} {again}")
    expect refused.exit_code == 2 and refused.stdout == ""
    expect refused.stderr.contains("{option} was given twice")
  })
}
