// These tests run the real main on a simulated machine.
import file_details
import random
import sim
import server/scenarios {
  CommandResult, becomes_true, check_all_or_nothing, main_host, read_file, read_file_bytes,
  run_command, start_command, write_file,
}
import ./samples { lines_below, lines_of, random_ids, random_pair, random_table }

pub const table_text = `
  {"bands": [{"from_spacing": 1, "ranges": [
    {"from_ratio": 1, "method": "bitset"}, {"from_ratio": 5, "method": "gallop"}]}]}
  `

// Runs a test's commands on a machine that starts with these files.
pub fn with_tool(scene: fn()) {
  scenarios.run(
    main,
    autostart: false,
    files: [
      ("odd", "1 3 5 7 9\n"),
      ("primes", "2\n3\n5\n7\n"),
      ("seven", "7"),
      ("empty", ""),
      ("table", table_text),
    ],
    scene,
  )
}

pub fn refusal(message: Str) -> CommandResult {
  CommandResult { exit_code: 2, stderr: "postings: {message}\n" }
}

test "a list that's missing or damaged is refused" with scenarios {
  with_tool(() => {
    write_file("unsorted", "2\n1\n")
    expect run_command("query odd x --table table") == refusal("x: no such file or folder")
    expect run_command("query odd unsorted --table table")
      == refusal("unsorted: line 2: the ids aren't in ascending order")
  })
}

// No time passes on the simulated machine, so the methods tie, and the merge wins.
test "tuning on loaded pairs writes a table that a query can use" with scenarios {
  with_tool(() => {
    expect run_command("tune-on odd primes seven odd odd empty --out table").stdout.lines() == [
      "density  ratio  merge us  gallop us  bitset us  fastest",
      "    1/1      1     0.000      0.000      0.000  merge",
      "    1/1      4     0.000      0.000      0.000  merge",
    ]
    expect run_command("query odd primes --table table --explain")
      == CommandResult { stdout: "3\n5\n7\n", stderr: "method: merge\n" }
  })
}

test "a file may be in several pairs, by any name" with scenarios {
  with_tool(() => {
    expect run_command("tune-on odd ./odd seven odd ./seven seven --out table").stdout.lines() == [
      "density  ratio  merge us  gallop us  bitset us  fastest",
      "    1/1      1     0.000      0.000      0.000  merge",
      "    1/1      4     0.000      0.000      0.000  merge",
    ]
    expect run_command("tune-on odd odd odd x --out table") == refusal("x: no such file or folder")
  })
}

test "tuning on generated pairs covers each ratio and density" with scenarios {
  with_tool(() => {
    expect run_command("tune --size 3 --max-spacing 2 --out new").stdout.lines() == [
      "density  ratio  merge us  gallop us  bitset us  fastest",
      "    1/1      1     0.000      0.000      0.000  merge",
      "    1/1      2     0.000      0.000      0.000  merge",
      "    1/2      1     0.000      0.000      0.000  merge",
      "    1/2      2     0.000      0.000      0.000  merge",
    ]
    expect run_command("query odd primes --table new") == CommandResult { stdout: "3\n5\n7\n" }
  })
}

test "options that can't be met are refused" with scenarios {
  with_tool(
    () => for options in ["--size 1", "--max-spacing 0", "--time 0s", "--size 3000000"] {
      expect run_command("tune --out new {options}").exit_code == 2
      expect read_file("new") is none
    }
  )
}

test "a tuning that's refused changes no file" with scenarios {
  with_tool(() => {
    unpaired = run_command("tune-on odd primes seven --out table")
    expect unpaired.exit_code == 2 and unpaired.stderr.contains("must come in pairs")
    expect run_command("tune-on odd empty --out table")
      == refusal("every pair has an empty list, so there's nothing to time")
    expect run_command("tune-on odd seven --out ./seven")
      == refusal("./seven: --out is one of the lists")
    expect read_file("table") == table_text and read_file("seven") == "7"
  })
}

test "a table that can't be saved is reported" with scenarios {
  with_tool(() => {
    expect run_command("tune-on odd primes --out nowhere/table")
      == CommandResult { exit_code: 3, stderr: "postings: nowhere/table: no such file or folder\n" }
  })
}

test "an --out that can't be looked at isn't blamed on the lists" with scenarios {
  with_tool(() => {
    main_host().edit_disk(disk => { disk.denied = ["table"] })
    expect run_command("tune-on odd primes --out table").exit_code == 3
  })
}

test "if --out can't be written, both ways of tuning name it and exit with 3" with scenarios {
  with_tool(() => {
    write_file("folder/inside", "")
    main_host().edit_disk(disk => { disk.denied = ["denied"] })
    for command in ["tune --size 2 --max-spacing 1", "tune-on odd primes"] {
      for out in ["nowhere/table", "folder", "seven/table", "denied", "x".repeat(300)[..]] {
        result = run_command("{command} --out {out}")
        expect result.exit_code == 3 and result.stdout == ""
        expect result.stderr.starts_with("postings: {out.first_bytes(20)}")
      }
    }
  })
}

test "whatever fails, the table is the old one or the new one" with scenarios {
  with_tool(() => check_all_or_nothing("tune-on odd primes --out table", reads: [
    "query odd primes --table table --explain",
  ]))
}

// Runs a test's commands on a machine that starts with a folder of lists.
pub fn with_index(scene: fn()) {
  scenarios.run(
    main,
    autostart: false,
    files: [
      ("index/cat", "2\n4\n6\n8\n10\n12\n"),
      ("index/dog", "3\n6\n9\n12\n"),
      ("index/fox", "4\n7\n12\n"),
      ("index/the", "1\n2\n3\n4\n5\n6\n7\n8\n9\n10\n11\n12\n"),
      ("index/bad", "5\n4\n"),
      ("index/worse", "1\nx\n"),
    ],
    scene,
  )
}

// The same folder, with two fields.
pub fn with_fields(scene: fn()) {
  with_index(() => {
    write_file("index/title/cat", "4\n6\n12\n")
    write_file("index/title/dog", "3\n12\n")
    write_file("index/author/ann", "1\n4\n9\n12\n")
    scene()
  })
}

test "a word can name a field" with scenarios {
  with_fields(() => {
    input = "title:cat\ncat\ntitle:cat dog\nauthor:ann title:cat\nann\ntitle:cat cat title:cat\n"
      + "title:dog title:cat\n"
    expect run_command("search index --method merge", input) == CommandResult {
      stdout: "3: 4 6 12\n6: 2 4 6 8 10 12\n2: 6 12\n2: 4 12\n0:\n3: 4 6 12\n1: 12\n",
    }
  })
}

test "a minus before the field leaves its ids out, and one after it doesn't" with scenarios {
  with_fields(() => {
    write_file("index/title/-x", "2\n8\n")
    input = "cat -title:cat\n-author:ann title:dog\ntitle:cat -cat\ntitle:-x\ncat -title:-x\n"
    expect run_command("search index --method bitset --limit 2", input)
      == CommandResult { stdout: "3: 2 8\n1: 3\n0:\n2: 2 8\n4: 4 6\n" }
  })
}

test "a missing or empty part gives an empty list" with scenarios {
  with_index(() => {
    write_file("index/title/cat", "4\n6\n12\n")
    input = "title:dog\nbody:cat\ntitle:\n:cat\nTitle:cat\ntitle:Cat\ndog:cat\ntitle\n"
      + "dog -body:dog -title:\n"
    expect run_command("search index --method gallop", input)
      == CommandResult { stdout: "0:\n".repeat(8) + "4: 3 6 9 12\n" }
  })
}

test "a word is only split if the folder has no list of its whole name" with scenarios {
  with_fields(() => {
    write_file("index/12:30", "1\n2\n")
    write_file("index/12/30", "7\n")
    write_file("index/12/45", "8\n")
    write_file("index/time/12:30", "2\n5\n")
    write_file("index/title:dog", "")
    input = "12:30\n12:45\ntime:12:30\n12:30 time:12:30\ntitle:dog\n"
    expect run_command("search index --method merge", input)
      == CommandResult { stdout: "2: 1 2\n1: 8\n2: 2 5\n1: 2\n0:\n" }
  })
}

test "ties and plans go by the whole word" with scenarios {
  with_fields(() => {
    write_file("index/title/bee", "4\n6\n9\n12\n")
    write_file(
      "table",
      `
        {"bands": [{"from_spacing": 1, "ranges": [{"from_ratio": 1, "method": "merge"},
          {"from_ratio": 2, "method": "bitset"}, {"from_ratio": 3, "method": "gallop"}]}]}
        `,
    )
    expect run_command("search index --table table --explain", "cat title:bee dog author:ann\n")
      == CommandResult {
        stdout: "1: 12\n",
        stderr: "plan: author:ann merge dog bitset title:bee gallop cat\n",
      }
  })
}

test "a field's bad list is named by its whole word, and its file by the subfolder" with scenarios {
  with_fields(() => {
    write_file("index/title/cat", "5\n4\n")
    write_file("index/title:dog", "x\n")
    unsorted = "postings: index/title/cat: line 2: the ids aren't in ascending order\n"
    not_an_id = "postings: index/title:dog: line 1: expected an id from 0 to 4294967295\n"
    input = "-title:cat\ndog title:cat\ncat -title:cat\ntitle:dog\ncat dog\n"
    expect run_command("search index --method merge", input) == CommandResult {
      exit_code: 2,
      stdout: "error: no word to look for\nerror: bad list for title:cat\n"
        + "error: bad list for title:cat\nerror: bad list for title:dog\n2: 6 12\n",
      stderr: unsorted + unsorted + not_an_id,
    }
  })
}

test "a search whose index was replaced has errors for the words that it lost" with scenarios {
  with_index(() => {
    search = start_command("search index --method merge")
    search.type_text("cat\n")
    expect becomes_true(1s, () => search.stdout() == "6: 2 4 6 8 10 12\n")
    main_host().run_function(() => {
      io.make_folders("new")
      for name in io.list_names("index") { io.copy_file("index/{name}", "new/{name}") }
      io.rename("index", "old")
      io.rename("new", "index")
      io.remove_tree("old")
    })

    search.type_text("dog\ncat -fox\ncat\n")
    search.close_input()
    exit_code = search.wait_for_exit(1s)
    expect search.stdout()
      == "6: 2 4 6 8 10 12\nerror: bad list for dog\nerror: bad list for fox\n6: 2 4 6 8 10 12\n"
    expect search.stderr() == "postings: index: the index was replaced or removed\n".repeat(2)
    expect exit_code == 2
  })
}

test "whenever the index is replaced, a word gets its own list or an error" with scenarios {
  with_fields(() => {
    search = start_command("search index --method merge")
    search.type_text("cat\n")
    expect becomes_true(1s, () => search.stdout() != "")
    operation = each(1..=20)
    (_, replaced) = sim.pause_at_file_operation(
      operation,
      1m,
      () => {
        search.type_text("title:dog\n")
        search.close_input()
        _ = search.wait_for_exit(1m)
      },
      _ => main_host().run_function(() => {
        io.rename("index", "old")
        io.remove_tree("old")
      }),
    )

    if operation == 20 { expect replaced is none }  // So no operation was left out.
    expect (search.stdout().lines()[1], search.exit_code()) is ("2: 3 12", some(0))
      | ("error: bad list for title:dog", some(2))
  })
}

// Runs the command, and makes the change just before its file operation of that number, if any.
fn run_with_change(command: Str, operation: Int, change: concurrent fn()) -> CommandResult {
  (result, _) = sim.pause_at_file_operation(
    operation,
    1m,
    () => run_command(command),
    _ => main_host().run_function(() => change()),
  )

  result
}

test "a query of two files that are being replaced never takes them for one" with scenarios {
  with_tool(() => {
    write_file("a", "0 2 4")
    write_file("b", "1 3 5")
    result = run_with_change("query a b --method merge", each(1..=30), () => {
      io.save("a", "0 2 4")
      io.save("b", "1 3 5")
    })

    expect result == CommandResult {}
  })
}

// Each file has its own power of two of ids. Paired with a list of one id, that's its ratio, so the
// report shows which lists were loaded.
test "however files are replaced, each name gets a list that it had" (seed: u32) with scenarios {
  var rng = random.new(seed), sizes = [1, 2, 4], had = sizes.map(size => Set.of([size]))
  before = copy sizes
  var changes = List<(Size, Size?, Int)>()
  for turn in 0..rng.between(1, 5) {
    (name, other) = (rng.below(3), rng.below(3))
    is_link = name != other and rng.below(3) == 0
    sizes[name] = if is_link { sizes[other] } else { 8 << turn }
    had[name].add(sizes[name])
    changes.push((name, if is_link { other } else { none }, sizes[name]))
  }

  named = List.filled_by(rng.between(2, 5), _ => rng.below(3))
  operation = rng.between(1, 30)
  with_tool(() => {
    for name, size in before { write_file("list{name}", lines_below(size)) }
    pairs = named.map(name => "list{name} seven").join(" ")
    report = run_with_change("tune-on {pairs} --out new", operation, () => {
      for (name, linked, size) in changes {
        match linked {
          some(other) => file_details.make_hard_link("list{other}", "draft")
          none => io.save("draft", lines_below(size))
        }

        io.rename("draft", "list{name}")
        io.remove("draft")
      }
    })

    expect report.exit_code == 0
    loaded = Set.of(report.stdout.lines()[1..].filter_map(line => line.words().get(1)?.to_int()))
    expect named.all(name => had[name].has_any(loaded))
    expect loaded.all(size => named.any(name => had[name].has(size)))
  })
}

fn not_a_table(name: Str) -> CommandResult {
  refusal("{name}: --out can only replace a table or an empty file")
}

test "tuning doesn't replace a list, other JSON or a table with a gap" with scenarios {
  with_tool(() => {
    gap = table_text.replace(`"from_ratio": 1`, `"from_ratio": 2`)
    for (name, text, command) in [
      ("index/cat", "1 2 3\n", "tune-on --out index/cat odd primes"),
      ("notes.json", `{"text": "the cat"}`, "tune --size 2 --out notes.json"),
      ("gap.json", gap[..], "tune-on odd primes --out gap.json"),
    ] {
      write_file(name, text)
      result = run_command(command)
      expect read_file(name) == text and result == not_a_table(name)
    }
  })
}

// A table, or something that's nearly one, or isn't at all.
fn random_out(edit rng: random.Rng) -> List<u8> {
  var text = random_table(edit rng).into_bytes()
  at = rng.below(text.size)
  others = " \n\t\u{b}\u{c}\0}]\",0x".bytes
  match rng.below(10) {
    0 => text.truncate(at)
    1 => text.insert(at, others[rng.below(others.size)])
    2 => text[at] = others[rng.below(others.size)]
    3 => text.extend(random_table(edit rng))
    4 => text = concat([" ".repeat(rng.below(2))])
    5 => text = concat([lines_below(at)])
    else => {}
  }

  text
}

test "tuning replaces a file just if it's empty or --table accepts it" (seed: u32) with scenarios {
  var rng = random.new(seed)
  text = random_out(edit rng)
  command = ["tune --size 2 --max-spacing 1", "tune-on odd primes"][rng.below(2)]
  out = ["file", "link"][rng.below(2)]
  with_tool(() => {
    write_file("file", text)
    main_host().run_function(() => file_details.make_symlink("file", "link"))
    may_replace = text.is_empty() or run_command("query odd odd --table file").exit_code == 0
    result = run_command("{command} --out {out}")
    if may_replace {
      expect result.exit_code == 0 and run_command("{command} --out new").exit_code == 0
      expect read_file("file") == read_file("new")
    } else {
      expect result == not_a_table(out) and read_file_bytes("file") == text
    }
  })
}

test "tuning doesn't replace a file that it can't read" with scenarios {
  with_tool(() => {
    main_host().run_function(() => file_details.chmod("table", 0o200))
    for command in ["tune --size 2", "tune-on odd primes"] {
      expect run_command("{command} --out table") == refusal("table: access is denied")
    }

    expect read_file("table") == table_text
  })
}

test "a vertical tab separates a list's ids, but not a query's words" with scenarios {
  with_index(() => {
    write_file("a", "1\u{b}2\n3\u{b}\u{b}4\u{c}5\r\n4294967295\u{b}")
    write_file("b", "\u{b}2\u{b}2\t4 \u{b}6\u{b}4294967295")
    expect run_command("query a b --method gallop")
      == CommandResult { stdout: "2\n4\n4294967295\n" }

    write_file("index/cat", "1\u{b}2\u{b}3\n")
    write_file("index/dog", "2\n")
    write_file("index/blank", "\u{b}")
    write_file("index/bad", "1\u{b}2\u{b}3\n5\u{b}4\n")
    expect run_command("search index --method merge", "cat dog\ncat\u{b}dog\ncat -blank\nbad\n")
      == CommandResult {
        exit_code: 2,
        stdout: "1: 2\n0:\n3: 1 2 3\nerror: bad list for bad\n",
        stderr: "postings: index/bad: line 2: the ids aren't in ascending order\n",
      }
  })
}

test "a search goes on after a file of documents, or a list that's cut in an id" with scenarios {
  with_index(() => {
    write_file("index/cat", "1 2 3\n")
    write_file("index/corpus", `{"text": "the cat"}` + "\n1\n2\n")
    write_file("index/the", "1\n2\n98\n99\n10")
    expect run_command("search index --method bitset", "cat\ncorpus\ncat -the\ncat\n")
      == CommandResult {
        exit_code: 2,
        stdout: "3: 1 2 3\nerror: bad list for corpus\nerror: bad list for the\n3: 1 2 3\n",
        stderr: "postings: index/corpus: line 1: expected an id from 0 to 4294967295\n"
          + "postings: index/the: line 5: the ids aren't in ascending order\n",
      }
  })
}

// The old list's start and the new one's end don't make a list.
test "a long list that's rewritten in place as it's read isn't refused" with scenarios {
  gap = " ".repeat(pieces.piece_bytes + 100)
  with_tool(() => {
    write_file("long", "5{gap}7")
    result = run_with_change("query long odd --method merge", each(1..=30), () => {
      io.open_to_write("long").write_at(0, "1{gap}3\n")
    })

    expect result is CommandResult { exit_code: 0, stdout: "5\n7\n" | "1\n3\n", stderr: "" }
  })
}
