// Lists and folders that change while a command runs.
import file_details
import io
import random
import sim
import server/scenarios {
  CommandResult, becomes_true, main_host, run_command, start_command, write_file,
}
import /src/main { with_fields, with_index, with_tool }
import /src/pieces
import /src/samples { lines_below }

// Runs the command, and makes the change just before its file operation of that number, if any.
fn run_with_change(command: Str, operation: Int, change: concurrent fn()) -> CommandResult {
  (result, _) = sim.pause_at_file_operation(
    operation,
    1m,
    () => run_command(command),
    _ => main_host().run_function(() => change()),
  )

  result
}

test "a query of two files that are being replaced never takes them for one" with scenarios {
  with_tool(() => {
    write_file("a", "0 2 4")
    write_file("b", "1 3 5")
    result = run_with_change("query a b --method merge", each(1..=30), () => {
      io.save("a", "0 2 4")
      io.save("b", "1 3 5")
    })

    expect result == CommandResult {}
  })
}

// Each file has its own power of two of ids. Paired with a list of one id, that's its ratio, so the
// report shows which lists were loaded.
test "however files are replaced, each name gets a list that it had" (seed: u32) with scenarios {
  var rng = random.new(seed), sizes = [1, 2, 4], had = sizes.map(size => Set.of([size]))
  before = copy sizes
  var changes = List<(Size, Size?, Int)>()
  for turn in 0..rng.between(1, 5) {
    (name, other) = (rng.below(3), rng.below(3))
    is_link = name != other and rng.below(3) == 0
    sizes[name] = if is_link { sizes[other] } else { 8 << turn }
    had[name].add(sizes[name])
    changes.push((name, if is_link { other } else { none }, sizes[name]))
  }

  named = List.filled_by(rng.between(2, 5), _ => rng.below(3))
  operation = rng.between(1, 30)
  with_tool(() => {
    for name, size in before { write_file("list{name}", lines_below(size)) }
    pairs = named.map(name => "list{name} seven").join(" ")
    report = run_with_change("tune-on {pairs} --out new", operation, () => {
      for (name, linked, size) in changes {
        match linked {
          some(other) => file_details.make_hard_link("list{other}", "draft")
          none => io.save("draft", lines_below(size))
        }

        io.rename("draft", "list{name}")
        io.remove("draft")
      }
    })

    expect report.exit_code == 0
    loaded = Set.of(report.stdout.lines()[1..].filter_map(line => line.words().get(1)?.to_int()))
    expect named.all(name => had[name].has_any(loaded))
    expect loaded.all(size => named.any(name => had[name].has(size)))
  })
}

// The old list's start and the new one's end don't make a list.
test "a long list that's rewritten in place as it's read isn't refused" with scenarios {
  gap = " ".repeat(pieces.piece_bytes + 100)
  with_tool(() => {
    write_file("long", "5{gap}7")
    result = run_with_change("query long odd --method merge", each(1..=30), () => {
      io.open_to_write("long").write_at(0, "1{gap}3\n")
    })

    expect result is CommandResult { exit_code: 0, stdout: "5\n7\n" | "1\n3\n", stderr: "" }
  })
}

test "a search whose index was replaced has errors for the words that it lost" with scenarios {
  with_index(() => {
    search = start_command("search index --method merge")
    search.type_text("cat\n")
    expect becomes_true(1s, () => search.stdout() == "6: 2 4 6 8 10 12\n")
    main_host().run_function(() => {
      io.make_folders("new")
      for name in io.list_names("index") { io.copy_file("index/{name}", "new/{name}") }
      io.rename("index", "old")
      io.rename("new", "index")
      io.remove_tree("old")
    })

    search.type_text("dog\ncat -fox\ncat\n")
    search.close_input()
    exit_code = search.wait_for_exit(1s)
    expect search.stdout()
      == "6: 2 4 6 8 10 12\nerror: bad list for dog\nerror: bad list for fox\n6: 2 4 6 8 10 12\n"
    expect search.stderr() == "postings: index: the index was replaced or removed\n".repeat(2)
    expect exit_code == 2
  })
}

test "whenever the index is replaced, a word gets its own list or an error" with scenarios {
  with_fields(() => {
    search = start_command("search index --method merge")
    search.type_text("cat\n")
    expect becomes_true(1s, () => search.stdout() != "")
    operation = each(1..=20)
    (_, replaced) = sim.pause_at_file_operation(
      operation,
      1m,
      () => {
        search.type_text("title:dog\n")
        search.close_input()
        _ = search.wait_for_exit(1m)
      },
      _ => main_host().run_function(() => {
        io.rename("index", "old")
        io.remove_tree("old")
      }),
    )

    if operation == 20 { expect replaced is none }  // So no operation was left out.
    expect (search.stdout().lines()[1], search.exit_code()) is ("2: 3 12", some(0))
      | ("error: bad list for title:dog", some(2))
  })
}
