// The `query` command: its answers, and how it gets its method.
import random
import server/scenarios { CommandResult, run_command, write_file }
import /src/intersection { Method }
import /src/main { refusal, table_text, with_tool }
import /src/samples { lines_of, random_pair }
import ./plain_model { checkered_table, method_for_pair }

test "a query prints the common ids" with scenarios {
  with_tool(() => {
    expect run_command("query odd primes --table table") == CommandResult { stdout: "3\n5\n7\n" }
    expect run_command("query odd empty --table table") == CommandResult {}
  })
}

test "a query can name its method" with scenarios {
  with_tool(
    () => for method in Method.all {
      expect run_command("query odd primes --method {method.name}")
        == CommandResult { stdout: "3\n5\n7\n" }
    }
  )
}

test "a query uses the method that the table gives" with scenarios {
  with_tool(() => {
    expect run_command("query odd primes --table table --explain").stderr == "method: bitset\n"
    expect run_command("query odd seven --table table --explain")
      == CommandResult { stdout: "7\n", stderr: "method: gallop\n" }
  })
}

test "a query of any two files gives a plain model's ids and method" (seed: u32) with scenarios {
  var rng = random.new(seed)
  (first, second) = random_pair(edit rng, 200)
  with_tool(() => {
    write_file("first", lines_of(first))
    write_file("second", lines_of(second))
    write_file("checkered", checkered_table())
    for files in ["first second", "second first"] {
      expect run_command("query {files} --table checkered --explain") == CommandResult {
        stdout: lines_of(first.filter(id => second.has(id))),
        stderr: "method: {method_for_pair(first, second).name}\n",
      }
    }
  })
}

test "a query needs a table or a method, but not both" with scenarios {
  with_tool(
    () => for options in ["", " --table table --method merge"] {
      result = run_command("query odd primes{options}")
      expect result.exit_code == 2 and result.stderr.contains("give either --table or --method")
    }
  )
}

test "a table that's missing is refused" with scenarios {
  with_tool(() => {
    expect run_command("query odd primes --table x") == refusal("x: no such file or folder")
  })
}

test "a table with a gap is refused" with scenarios {
  with_tool(() => {
    write_file("gap", table_text.replace(`"from_ratio": 1`, `"from_ratio": 2`))
    expect run_command("query odd primes --table gap")
      == refusal(`gap: "bands[0]": the first from_ratio must be 1`)
  })
}
