// These tests run the real main on a simulated machine.
import file_details
import random
import sim
import server/scenarios {
  CommandResult, becomes_true, check_all_or_nothing, main_host, read_file, read_file_bytes,
  run_command, start_command, write_file,
}
import ./samples { lines_below, lines_of, random_ids, random_pair, random_table }

pub const table_text = `
  {"bands": [{"from_spacing": 1, "ranges": [
    {"from_ratio": 1, "method": "bitset"}, {"from_ratio": 5, "method": "gallop"}]}]}
  `

// Runs a test's commands on a machine that starts with these files.
pub fn with_tool(scene: fn()) {
  scenarios.run(
    main,
    autostart: false,
    files: [
      ("odd", "1 3 5 7 9\n"),
      ("primes", "2\n3\n5\n7\n"),
      ("seven", "7"),
      ("empty", ""),
      ("table", table_text),
    ],
    scene,
  )
}

pub fn refusal(message: Str) -> CommandResult {
  CommandResult { exit_code: 2, stderr: "postings: {message}\n" }
}

// No time passes on the simulated machine, so the methods tie, and the merge wins.
test "tuning on loaded pairs writes a table that a query can use" with scenarios {
  with_tool(() => {
    expect run_command("tune-on odd primes seven odd odd empty --out table").stdout.lines() == [
      "density  ratio  merge us  gallop us  bitset us  fastest",
      "    1/1      1     0.000      0.000      0.000  merge",
      "    1/1      4     0.000      0.000      0.000  merge",
    ]
    expect run_command("query odd primes --table table --explain")
      == CommandResult { stdout: "3\n5\n7\n", stderr: "method: merge\n" }
  })
}

test "a file may be in several pairs, by any name" with scenarios {
  with_tool(() => {
    expect run_command("tune-on odd ./odd seven odd ./seven seven --out table").stdout.lines() == [
      "density  ratio  merge us  gallop us  bitset us  fastest",
      "    1/1      1     0.000      0.000      0.000  merge",
      "    1/1      4     0.000      0.000      0.000  merge",
    ]
    expect run_command("tune-on odd odd odd x --out table") == refusal("x: no such file or folder")
  })
}

test "tuning on generated pairs covers each ratio and density" with scenarios {
  with_tool(() => {
    expect run_command("tune --size 3 --max-spacing 2 --out new").stdout.lines() == [
      "density  ratio  merge us  gallop us  bitset us  fastest",
      "    1/1      1     0.000      0.000      0.000  merge",
      "    1/1      2     0.000      0.000      0.000  merge",
      "    1/2      1     0.000      0.000      0.000  merge",
      "    1/2      2     0.000      0.000      0.000  merge",
    ]
    expect run_command("query odd primes --table new") == CommandResult { stdout: "3\n5\n7\n" }
  })
}

test "options that can't be met are refused" with scenarios {
  with_tool(
    () => for options in ["--size 1", "--max-spacing 0", "--time 0s", "--size 3000000"] {
      expect run_command("tune --out new {options}").exit_code == 2
      expect read_file("new") is none
    }
  )
}

test "a tuning that's refused changes no file" with scenarios {
  with_tool(() => {
    unpaired = run_command("tune-on odd primes seven --out table")
    expect unpaired.exit_code == 2 and unpaired.stderr.contains("must come in pairs")
    expect run_command("tune-on odd empty --out table")
      == refusal("every pair has an empty list, so there's nothing to time")
    expect run_command("tune-on odd seven --out ./seven")
      == refusal("./seven: --out is one of the lists")
    expect read_file("table") == table_text and read_file("seven") == "7"
  })
}

test "a table that can't be saved is reported" with scenarios {
  with_tool(() => {
    expect run_command("tune-on odd primes --out nowhere/table")
      == CommandResult { exit_code: 3, stderr: "postings: nowhere/table: no such file or folder\n" }
  })
}

test "an --out that can't be looked at isn't blamed on the lists" with scenarios {
  with_tool(() => {
    main_host().edit_disk(disk => { disk.denied = ["table"] })
    expect run_command("tune-on odd primes --out table").exit_code == 3
  })
}

test "if --out can't be written, both ways of tuning name it and exit with 3" with scenarios {
  with_tool(() => {
    write_file("folder/inside", "")
    main_host().edit_disk(disk => { disk.denied = ["denied"] })
    for command in ["tune --size 2 --max-spacing 1", "tune-on odd primes"] {
      for out in ["nowhere/table", "folder", "seven/table", "denied", "x".repeat(300)[..]] {
        result = run_command("{command} --out {out}")
        expect result.exit_code == 3 and result.stdout == ""
        expect result.stderr.starts_with("postings: {out.first_bytes(20)}")
      }
    }
  })
}

test "whatever fails, the table is the old one or the new one" with scenarios {
  with_tool(() => check_all_or_nothing("tune-on odd primes --out table", reads: [
    "query odd primes --table table --explain",
  ]))
}

// Runs a test's commands on a machine that starts with a folder of lists.
pub fn with_index(scene: fn()) {
  scenarios.run(
    main,
    autostart: false,
    files: [
      ("index/cat", "2\n4\n6\n8\n10\n12\n"),
      ("index/dog", "3\n6\n9\n12\n"),
      ("index/fox", "4\n7\n12\n"),
      ("index/the", "1\n2\n3\n4\n5\n6\n7\n8\n9\n10\n11\n12\n"),
      ("index/bad", "5\n4\n"),
      ("index/worse", "1\nx\n"),
    ],
    scene,
  )
}

// The same folder, with two fields.
pub fn with_fields(scene: fn()) {
  with_index(() => {
    write_file("index/title/cat", "4\n6\n12\n")
    write_file("index/title/dog", "3\n12\n")
    write_file("index/author/ann", "1\n4\n9\n12\n")
    scene()
  })
}

fn not_a_table(name: Str) -> CommandResult {
  refusal("{name}: --out can only replace a table or an empty file")
}

test "tuning doesn't replace a list, other JSON or a table with a gap" with scenarios {
  with_tool(() => {
    gap = table_text.replace(`"from_ratio": 1`, `"from_ratio": 2`)
    for (name, text, command) in [
      ("index/cat", "1 2 3\n", "tune-on --out index/cat odd primes"),
      ("notes.json", `{"text": "the cat"}`, "tune --size 2 --out notes.json"),
      ("gap.json", gap[..], "tune-on odd primes --out gap.json"),
    ] {
      write_file(name, text)
      result = run_command(command)
      expect read_file(name) == text and result == not_a_table(name)
    }
  })
}

// A table, or something that's nearly one, or isn't at all.
fn random_out(edit rng: random.Rng) -> List<u8> {
  var text = random_table(edit rng).into_bytes()
  at = rng.below(text.size)
  others = " \n\t\u{b}\u{c}\0}]\",0x".bytes
  match rng.below(10) {
    0 => text.truncate(at)
    1 => text.insert(at, others[rng.below(others.size)])
    2 => text[at] = others[rng.below(others.size)]
    3 => text.extend(random_table(edit rng))
    4 => text = concat([" ".repeat(rng.below(2))])
    5 => text = concat([lines_below(at)])
    else => {}
  }

  text
}

test "tuning replaces a file just if it's empty or --table accepts it" (seed: u32) with scenarios {
  var rng = random.new(seed)
  text = random_out(edit rng)
  command = ["tune --size 2 --max-spacing 1", "tune-on odd primes"][rng.below(2)]
  out = ["file", "link"][rng.below(2)]
  with_tool(() => {
    write_file("file", text)
    main_host().run_function(() => file_details.make_symlink("file", "link"))
    may_replace = text.is_empty() or run_command("query odd odd --table file").exit_code == 0
    result = run_command("{command} --out {out}")
    if may_replace {
      expect result.exit_code == 0 and run_command("{command} --out new").exit_code == 0
      expect read_file("file") == read_file("new")
    } else {
      expect result == not_a_table(out) and read_file_bytes("file") == text
    }
  })
}

test "tuning doesn't replace a file that it can't read" with scenarios {
  with_tool(() => {
    main_host().run_function(() => file_details.chmod("table", 0o200))
    for command in ["tune --size 2", "tune-on odd primes"] {
      expect run_command("{command} --out table") == refusal("table: access is denied")
    }

    expect read_file("table") == table_text
  })
}
