// The `query` command: its answers, and how it gets its method.
import random
import server/scenarios { CommandResult, run_command, write_file }
import /src/intersection { Method }
import /src/main { refusal, table_text, with_tool }
import /src/samples { lines_of, random_pair }
import ./plain_model { checkered_table, method_for_pair }

test "a query prints the common ids" with scenarios {
  with_tool(() => {
    expect run_command("query odd primes --table table") == CommandResult { stdout: "3\n5\n7\n" }
    expect run_command("query odd empty --table table") == CommandResult {}
  })
}

test "a query can name its method" with scenarios {
  with_tool(
    () => for method in Method.all {
      expect run_command("query odd primes --method {method.name}")
        == CommandResult { stdout: "3\n5\n7\n" }
    }
  )
}

test "a query may name one file twice" with scenarios {
  with_tool(() => {
    write_file("a", "007 7 8\n4294967295")
    expect run_command("query a ./a --method bitset")
      == CommandResult { stdout: "7\n8\n4294967295\n" }
  })
}

test "a query uses the method that the table gives" with scenarios {
  with_tool(() => {
    expect run_command("query odd primes --table table --explain").stderr == "method: bitset\n"
    expect run_command("query odd seven --table table --explain")
      == CommandResult { stdout: "7\n", stderr: "method: gallop\n" }
  })
}

test "at equal sizes the sparser list picks the band, and an empty list merges" with scenarios {
  with_tool(() => {
    write_file("a", "0 1 2 3\n")
    write_file("b", "0 3 20 31\n")
    write_file(
      "bands",
      `
        {"bands": [{"from_spacing": 1, "ranges": [{"from_ratio": 1, "method": "bitset"}]},
          {"from_spacing": 8, "ranges": [{"from_ratio": 1, "method": "gallop"},
            {"from_ratio": 2, "method": "bitset"}]},
          {"from_spacing": 9, "ranges": [{"from_ratio": 1, "method": "bitset"}]}]}
        `,
    )
    expect run_command("query a b --table bands --explain")
      == CommandResult { stdout: "0\n3\n", stderr: "method: gallop\n" }
    expect run_command("query b empty --table bands --explain")
      == CommandResult { stderr: "method: merge\n" }
  })
}

test "a query of any two files gives a plain model's ids and method" (seed: u32) with scenarios {
  var rng = random.new(seed)
  (first, second) = random_pair(edit rng, 200)
  with_tool(() => {
    write_file("first", lines_of(first))
    write_file("second", lines_of(second))
    write_file("checkered", checkered_table())
    for files in ["first second", "second first"] {
      expect run_command("query {files} --table checkered --explain") == CommandResult {
        stdout: lines_of(first.filter(id => second.has(id))),
        stderr: "method: {method_for_pair(first, second).name}\n",
      }
    }
  })
}

test "a query needs a table or a method, but not both" with scenarios {
  with_tool(
    () => for options in ["", " --table table --method merge"] {
      result = run_command("query odd primes{options}")
      expect result.exit_code == 2 and result.stderr.contains("give either --table or --method")
    }
  )
}

test "a table that's missing is refused" with scenarios {
  with_tool(() => {
    expect run_command("query odd primes --table x") == refusal("x: no such file or folder")
  })
}

test "a table with a gap is refused" with scenarios {
  with_tool(() => {
    write_file("gap", table_text.replace(`"from_ratio": 1`, `"from_ratio": 2`))
    expect run_command("query odd primes --table gap")
      == refusal(`gap: "bands[0]": the first from_ratio must be 1`)
  })
}

test "a table with an overlap is refused" with scenarios {
  with_tool(() => {
    write_file("overlap", table_text.replace("]}]}", `, {"from_ratio": 5, "method": "merge"}]}]}`))
    expect run_command("query odd primes --table overlap")
      == refusal(`overlap: "bands[0]": each from_ratio must be above the one before`)
  })
}
