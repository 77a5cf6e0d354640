// What tuning may replace at --out, and what happens if the table can't be saved.
import file_details
import random
import server/scenarios {
  CommandResult, check_all_or_nothing, main_host, read_file, read_file_bytes, run_command,
  write_file,
}
import /src/main { refusal, table_text, with_tool }
import /src/samples { lines_below, random_table }

fn not_a_table(name: Str) -> CommandResult {
  refusal("{name}: --out can only replace a table or an empty file")
}

test "tuning doesn't replace a list, other JSON or a table with a gap" with scenarios {
  with_tool(() => {
    gap = table_text.replace(`"from_ratio": 1`, `"from_ratio": 2`)
    for (name, text, command) in [
      ("index/cat", "1 2 3\n", "tune-on --out index/cat odd primes"),
      ("notes.json", `{"text": "the cat"}`, "tune --size 2 --out notes.json"),
      ("gap.json", gap[..], "tune-on odd primes --out gap.json"),
    ] {
      write_file(name, text)
      result = run_command(command)
      expect read_file(name) == text and result == not_a_table(name)
    }
  })
}

test "tuning doesn't replace one of its lists, even if that's empty" with scenarios {
  with_tool(() => {
    expect run_command("tune-on odd primes empty odd --out ./empty")
      == refusal("./empty: --out is one of the lists")
    expect read_file("empty") == ""
  })
}

test "tuning doesn't replace a file that it can't read" with scenarios {
  with_tool(() => {
    main_host().run_function(() => file_details.chmod("table", 0o200))
    for command in ["tune --size 2", "tune-on odd primes"] {
      expect run_command("{command} --out table") == refusal("table: access is denied")
    }

    expect read_file("table") == table_text
  })
}

// A table, or something that's nearly one, or isn't at all.
fn random_out(edit rng: random.Rng) -> List<u8> {
  var text = random_table(edit rng).into_bytes()
  at = rng.below(text.size)
  others = " \n\t\u{b}\u{c}\0}]\",0x".bytes
  match rng.below(10) {
    0 => text.truncate(at)
    1 => text.insert(at, others[rng.below(others.size)])
    2 => text[at] = others[rng.below(others.size)]
    3 => text.extend(random_table(edit rng))
    4 => text = concat([" ".repeat(rng.below(2))])
    5 => text = concat([lines_below(at)])
    else => {}
  }

  text
}

test "tuning replaces a file just if it's empty or --table accepts it" (seed: u32) with scenarios {
  var rng = random.new(seed)
  text = random_out(edit rng)
  command = ["tune --size 2 --max-spacing 1", "tune-on odd primes"][rng.below(2)]
  out = ["file", "link"][rng.below(2)]
  with_tool(() => {
    write_file("file", text)
    main_host().run_function(() => file_details.make_symlink("file", "link"))
    may_replace = text.is_empty() or run_command("query odd odd --table file").exit_code == 0
    result = run_command("{command} --out {out}")
    if may_replace {
      expect result.exit_code == 0 and run_command("{command} --out new").exit_code == 0
      expect read_file("file") == read_file("new")
    } else {
      expect result == not_a_table(out) and read_file_bytes("file") == text
    }
  })
}

test "a table that can't be saved is reported" with scenarios {
  with_tool(() => {
    expect run_command("tune-on odd primes --out nowhere/table")
      == CommandResult { exit_code: 3, stderr: "postings: nowhere/table: no such file or folder\n" }
  })
}

test "an --out that can't be looked at isn't blamed on the lists" with scenarios {
  with_tool(() => {
    main_host().edit_disk(disk => { disk.denied = ["table"] })
    expect run_command("tune-on odd primes --out table").exit_code == 3
  })
}

test "if --out can't be written, both ways of tuning name it and exit with 3" with scenarios {
  with_tool(() => {
    write_file("folder/inside", "")
    main_host().edit_disk(disk => { disk.denied = ["denied"] })
    for command in ["tune --size 2 --max-spacing 1", "tune-on odd primes"] {
      for out in ["nowhere/table", "folder", "seven/table", "denied", "x".repeat(300)[..]] {
        result = run_command("{command} --out {out}")
        expect result.exit_code == 3 and result.stdout == ""
        expect result.stderr.starts_with("postings: {out.first_bytes(20)}")
      }
    }
  })
}

test "whatever fails, the table is the old one or the new one" with scenarios {
  with_tool(() => check_all_or_nothing("tune-on odd primes --out table", reads: [
    "query odd primes --table table --explain",
  ]))
}
