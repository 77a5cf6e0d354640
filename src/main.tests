// These tests run the real main on a simulated machine.
import server/scenarios { CommandResult, run_command, write_file }

// Runs a test's commands on a machine that starts with these files.
fn with_tool(scene: fn()) {
  scenarios.run(
    main,
    autostart: false,
    files: [("odd", "1 3 5 7 9\n"), ("primes", "2\n3\n5\n7\n"), ("empty", "")],
    scene,
  )
}

fn refusal(message: Str) -> CommandResult {
  CommandResult { exit_code: 2, stderr: "postings: {message}\n" }
}

test "a query prints the common ids" with scenarios {
  with_tool(() => {
    expect run_command("query odd primes") == CommandResult { stdout: "3\n5\n7\n" }
    expect run_command("query odd empty") == CommandResult {}
  })
}

test "a query can name its method" with scenarios {
  with_tool(
    () => for method in Method.all {
      expect run_command("query odd primes --method {method.name}")
        == CommandResult { stdout: "3\n5\n7\n" }
    }
  )
}

test "a list that's missing or damaged is refused" with scenarios {
  with_tool(() => {
    write_file("unsorted", "2\n1\n")
    expect run_command("query odd x") == refusal("x: no such file or folder")
    expect run_command("query odd unsorted")
      == refusal("unsorted: line 2: the ids aren't in ascending order")
  })
}
