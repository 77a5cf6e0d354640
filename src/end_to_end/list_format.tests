// What the commands accept as a list, and what they do with a bad one.
import server/scenarios { CommandResult, run_command, write_file }
import /src/main { refusal, with_index, with_tool }

test "a vertical tab separates a list's ids, but not a query's words" with scenarios {
  with_index(() => {
    write_file("a", "1\u{b}2\n3\u{b}\u{b}4\u{c}5\r\n4294967295\u{b}")
    write_file("b", "\u{b}2\u{b}2\t4 \u{b}6\u{b}4294967295")
    expect run_command("query a b --method gallop")
      == CommandResult { stdout: "2\n4\n4294967295\n" }

    write_file("index/cat", "1\u{b}2\u{b}3\n")
    write_file("index/dog", "2\n")
    write_file("index/blank", "\u{b}")
    write_file("index/bad", "1\u{b}2\u{b}3\n5\u{b}4\n")
    expect run_command("search index --method merge", "cat dog\ncat\u{b}dog\ncat -blank\nbad\n")
      == CommandResult {
        exit_code: 2,
        stdout: "1: 2\n0:\n3: 1 2 3\nerror: bad list for bad\n",
        stderr: "postings: index/bad: line 2: the ids aren't in ascending order\n",
      }
  })
}

test "a list that's missing or damaged is refused" with scenarios {
  with_tool(() => {
    write_file("unsorted", "2\n1\n")
    expect run_command("query odd x --table table") == refusal("x: no such file or folder")
    expect run_command("query odd unsorted --table table")
      == refusal("unsorted: line 2: the ids aren't in ascending order")
  })
}

test "a bad list is reported before a bad --table or --out" with scenarios {
  with_tool(() => {
    write_file("high", "1\n4294967296\n")
    expect run_command("query odd high --table missing")
      == refusal("high: line 2: expected an id from 0 to 4294967295")

    write_file("unsorted", "5\n\n4\n")
    write_file("notes", "keep this\n")
    expect run_command("tune-on odd unsorted --out notes")
      == refusal("unsorted: line 3: the ids aren't in ascending order")
  })
}

test "a search goes on after a file of documents, or a list that's cut in an id" with scenarios {
  with_index(() => {
    write_file("index/cat", "1 2 3\n")
    write_file("index/corpus", `{"text": "the cat"}` + "\n1\n2\n")
    write_file("index/the", "1\n2\n98\n99\n10")
    expect run_command("search index --method bitset", "cat\ncorpus\ncat -the\ncat\n")
      == CommandResult {
        exit_code: 2,
        stdout: "3: 1 2 3\nerror: bad list for corpus\nerror: bad list for the\n3: 1 2 3\n",
        stderr: "postings: index/corpus: line 1: expected an id from 0 to 4294967295\n"
          + "postings: index/the: line 5: the ids aren't in ascending order\n",
      }
  })
}
