// The `search` command: its answers, its options and its errors.
import random
import server/scenarios { CommandResult, becomes_true, run_command, start_command, write_file }
import /src/intersection { Method }
import /src/main { refusal, with_index }
import /src/samples { lines_of, random_ids }
import ./plain_model { checkered_table, model_answer }

test "a search answers each line with the ids that all of its words have" with scenarios {
  with_index(() => {
    input = "cat dog\nthe cat dog fox\ndog\n cat  cat\tthe\r\nfox owl\nfox cat"
    expect run_command("search index --method merge", input)
      == CommandResult { stdout: "2: 6 12\n1: 12\n4: 3 6 9 12\n6: 2 4 6 8 10 12\n0:\n2: 4 12\n" }
    expect run_command("search index --method merge", "") == CommandResult {}
  })
}

test "a minus leaves a word's ids out" with scenarios {
  with_index(() => {
    write_file("index/ends", "0 6 6 4294967295\n")
    write_file("index/-x", "4\n8\n")
    input = "the -cat -dog\n-dog cat\ncat -cat\ndog -owl -\ncat --x\nends -dog\ncat\n"
    expect run_command("search index --method bitset", input) == CommandResult {
      stdout: "4: 1 5 7 11\n4: 2 4 8 10\n0:\n4: 3 6 9 12\n4: 2 6 10 12\n2: 0 4294967295\n"
        + "6: 2 4 6 8 10 12\n",
    }
  })
}

test "a word with no colon only names a file that's directly in the folder" with scenarios {
  with_index(() => {
    write_file("index/.net", "5\n6\n")
    write_file("index/sub/cat", "2\n4\n6\n8\n10\n12\n")
    write_file("secret", "3\n6\n")
    input = "../secret\ndog -../secret\nsub\nsub/cat\n./dog\n..\nDog\n.net dog\n"
    expect run_command("search index --method merge", input)
      == CommandResult { stdout: "0:\n4: 3 6 9 12\n0:\n0:\n0:\n0:\n0:\n1: 6\n" }
  })
}

test "a limit cuts the ids, and not the count" with scenarios {
  with_index(() => {
    expect run_command("search index --method gallop --limit 2", "the\nthe cat -fox\ndog fox\n")
      == CommandResult { stdout: "12: 1 2\n4: 2 6\n1: 12\n" }
    expect run_command("search index --method gallop --limit 9223372036854775807", "fox\n")
      == CommandResult { stdout: "3: 4 7 12\n" }
  })
}

test "a search explains the steps that it took" with scenarios {
  with_index(() => {
    write_file(
      "table",
      `
        {"bands": [{"from_spacing": 1, "ranges": [{"from_ratio": 1, "method": "merge"},
          {"from_ratio": 3, "method": "bitset"}, {"from_ratio": 4, "method": "gallop"}]}]}
        `,
    )
    expect run_command("search index --table table --explain --limit 0", "the cat -fox dog\n")
      == CommandResult { stdout: "1:\n", stderr: "plan: dog merge cat gallop the\n" }

    write_file("index/ant", "1 1 1 3\n")
    write_file("index/bee", "2\n4\n")
    expect run_command("search index --method gallop --explain", "the bee ant\n")
      == CommandResult { stdout: "0:\n", stderr: "plan: ant gallop bee\n" }
  })
}

test "any stream of queries gets a plain model's answers and plans" (seed: u32) with scenarios {
  var rng = random.new(seed), lists = Map<Text, List<u32>>()
  all_ids = random_ids(edit rng, 200)
  for path in ["a", "b", "c", "d", "-a", "f/a", "f/b", "f:b", "f/-a", "f/a:b", "-f/a", "g/a"] {
    odds = 1 << rng.below(4)
    lists[path] = all_ids.filter(_ => rng.below(odds) == 0)
  }

  plain_words = "a b c d a b c d a b c d -a -b -c -d --a - owl -owl bad -bad"
  field_words = "f:a f:b f:-a f:a:b g:a -f:a -f:b --f:a -g:a g:b -a:a -f: -:a -f"
  words = plain_words.words().list() + field_words.words().list()
  lines = List.filled_by(
    12,
    _ => List.filled_by(rng.below(6), _ => words[rng.below(words.size)]).join(" "),
  )
  limit = rng.below(1 << rng.below(10))
  answers = lines.map(line => model_answer(lists, line, limit))
  expected = CommandResult {
    exit_code: if answers.any(answer => answer.0.starts_with("error")) { 2 } else { 0 },
    stdout: answers.map(answer => answer.0).join(""),
    stderr: answers.map(answer => answer.1).join(""),
  }

  with_index(() => {
    for path, ids in lists { write_file("index/{path}", lines_of(ids)) }
    write_file("checkered", checkered_table())
    input = lines.join("\n") + "\n"
    expect run_command("search index --table checkered --explain --limit {limit}", input)
      == expected
    method = Method.all[Int(seed % 3)]
    expect run_command("search index --method {method.name} --limit {limit}", input).stdout
      == expected.stdout
  })
}

test "an answer is written before more input is waited for" with scenarios {
  with_index(() => {
    search = start_command("search index --method merge")
    search.type_text("cat dog\nfo")
    expect becomes_true(1s, () => search.stdout() == "2: 6 12\n")

    // A list that's been named is kept, and one that hasn't is yet to be read.
    write_file("index/cat", "1")
    write_file("index/fox", "2 3")
    search.type_text("x cat\n")
    expect becomes_true(1s, () => search.stdout() == "2: 6 12\n1: 2\n")
    search.close_input()
    expect search.wait_for_exit(1s) == 0
  })
}

test "a search goes on after an error, and then exits with 2" with scenarios {
  with_index(() => {
    unsorted = "postings: index/bad: line 2: the ids aren't in ascending order\n"
    not_an_id = "postings: index/worse: line 2: expected an id from 0 to 4294967295\n"
    input = "\n-bad\nowl bad\ndog -worse bad\nbad\ndog\n"
    expect run_command("search index --method merge --explain", input) == CommandResult {
      exit_code: 2,
      stdout: "error: no word to look for\nerror: no word to look for\nerror: bad list for bad\n"
        + "error: bad list for worse\nerror: bad list for bad\n4: 3 6 9 12\n",
      stderr: unsorted + not_an_id + unsorted + "plan: dog\n",
    }

    expect run_command("search index --method merge", "- -bad\ndog\n")
      == CommandResult { exit_code: 2, stdout: "error: no word to look for\n4: 3 6 9 12\n" }
  })
}

test "a bad folder, table or option is refused before any answer" with scenarios {
  with_index(() => {
    expect run_command("search nowhere --method merge", "dog\n")
      == refusal("nowhere: no such file or folder")
    expect run_command("search index --table x", "dog\n") == refusal("x: no such file or folder")
    for arguments in [
      "index/dog --method merge",
      "index",
      "index --table index/dog",
      "index --method quick",
      "index --table x --method merge",
      "index --method merge --limit -1",
    ] {
      result = run_command("search {arguments}", "dog\n")
      expect result.exit_code == 2 and result.stdout == "" and result.stderr != ""
    }
  })
}

test "a search whose reader has gone exits with 3, even after an error" with scenarios {
  with_index(() => {
    search = start_command("search index --method merge")
    search.type_text("bad\n")
    expect becomes_true(1s, () => search.stdout() == "error: bad list for bad\n")
    search.close_output()
    search.type_text("cat\n")
    expect search.wait_for_exit(1s) == 3 and search.stderr().contains("the output is incomplete")
  })
}
