// The `tune` and `tune-on` commands: what they time, and what they refuse.
import server/scenarios { CommandResult, read_file, run_command }
import /src/main { refusal, table_text, with_tool }

test "tuning on generated pairs covers each ratio and density" with scenarios {
  with_tool(() => {
    expect run_command("tune --size 3 --max-spacing 2 --out new").stdout.lines() == [
      "density  ratio  merge us  gallop us  bitset us  fastest",
      "    1/1      1     0.000      0.000      0.000  merge",
      "    1/1      2     0.000      0.000      0.000  merge",
      "    1/2      1     0.000      0.000      0.000  merge",
      "    1/2      2     0.000      0.000      0.000  merge",
    ]
    expect run_command("query odd primes --table new") == CommandResult { stdout: "3\n5\n7\n" }
  })
}

// No time passes on the simulated machine, so the methods tie, and the merge wins.
test "tuning on loaded pairs writes a table that a query can use" with scenarios {
  with_tool(() => {
    expect run_command("tune-on odd primes seven odd odd empty --out table").stdout.lines() == [
      "density  ratio  merge us  gallop us  bitset us  fastest",
      "    1/1      1     0.000      0.000      0.000  merge",
      "    1/1      4     0.000      0.000      0.000  merge",
    ]
    expect run_command("query odd primes --table table --explain")
      == CommandResult { stdout: "3\n5\n7\n", stderr: "method: merge\n" }
  })
}

test "a file may be in several pairs, by any name" with scenarios {
  with_tool(() => {
    expect run_command("tune-on odd ./odd seven odd ./seven seven --out table").stdout.lines() == [
      "density  ratio  merge us  gallop us  bitset us  fastest",
      "    1/1      1     0.000      0.000      0.000  merge",
      "    1/1      4     0.000      0.000      0.000  merge",
    ]
    expect run_command("tune-on odd odd odd x --out table") == refusal("x: no such file or folder")
  })
}

test "options that can't be met are refused" with scenarios {
  with_tool(
    () => for options in ["--size 1", "--max-spacing 0", "--time 0s", "--size 3000000"] {
      expect run_command("tune --out new {options}").exit_code == 2
      expect read_file("new") is none
    }
  )
}

test "a tuning that's refused changes no file" with scenarios {
  with_tool(() => {
    unpaired = run_command("tune-on odd primes seven --out table")
    expect unpaired.exit_code == 2 and unpaired.stderr.contains("must come in pairs")
    expect run_command("tune-on odd empty --out table")
      == refusal("every pair has an empty list, so there's nothing to time")
    expect run_command("tune-on odd seven --out ./seven")
      == refusal("./seven: --out is one of the lists")
    expect read_file("table") == table_text and read_file("seven") == "7"
  })
}
