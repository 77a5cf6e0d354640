// Words like `title:cat` in a search.
import server/scenarios { CommandResult, run_command, write_file }
import /src/main { with_fields, with_index }

test "a word can name a field" with scenarios {
  with_fields(() => {
    input = "title:cat\ncat\ntitle:cat dog\nauthor:ann title:cat\nann\ntitle:cat cat title:cat\n"
      + "title:dog title:cat\n"
    expect run_command("search index --method merge", input) == CommandResult {
      stdout: "3: 4 6 12\n6: 2 4 6 8 10 12\n2: 6 12\n2: 4 12\n0:\n3: 4 6 12\n1: 12\n",
    }
  })
}

test "a minus before the field leaves its ids out, and one after it doesn't" with scenarios {
  with_fields(() => {
    write_file("index/title/-x", "2\n8\n")
    input = "cat -title:cat\n-author:ann title:dog\ntitle:cat -cat\ntitle:-x\ncat -title:-x\n"
    expect run_command("search index --method bitset --limit 2", input)
      == CommandResult { stdout: "3: 2 8\n1: 3\n0:\n2: 2 8\n4: 4 6\n" }
  })
}

test "a missing or empty part gives an empty list" with scenarios {
  with_index(() => {
    write_file("index/title/cat", "4\n6\n12\n")
    input = "title:dog\nbody:cat\ntitle:\n:cat\nTitle:cat\ntitle:Cat\ndog:cat\ntitle\n"
      + "dog -body:dog -title:\n"
    expect run_command("search index --method gallop", input)
      == CommandResult { stdout: "0:\n".repeat(8) + "4: 3 6 9 12\n" }
  })
}

test "a word is only split if the folder has no list of its whole name" with scenarios {
  with_fields(() => {
    write_file("index/12:30", "1\n2\n")
    write_file("index/12/30", "7\n")
    write_file("index/12/45", "8\n")
    write_file("index/time/12:30", "2\n5\n")
    write_file("index/title:dog", "")
    input = "12:30\n12:45\ntime:12:30\n12:30 time:12:30\ntitle:dog\n"
    expect run_command("search index --method merge", input)
      == CommandResult { stdout: "2: 1 2\n1: 8\n2: 2 5\n1: 2\n0:\n" }
  })
}

test "ties and plans go by the whole word" with scenarios {
  with_fields(() => {
    write_file("index/title/bee", "4\n6\n9\n12\n")
    write_file(
      "table",
      `
        {"bands": [{"from_spacing": 1, "ranges": [{"from_ratio": 1, "method": "merge"},
          {"from_ratio": 2, "method": "bitset"}, {"from_ratio": 3, "method": "gallop"}]}]}
        `,
    )
    expect run_command("search index --table table --explain", "cat title:bee dog author:ann\n")
      == CommandResult {
        stdout: "1: 12\n",
        stderr: "plan: author:ann merge dog bitset title:bee gallop cat\n",
      }
  })
}

test "a field's bad list is named by its whole word, and its file by the subfolder" with scenarios {
  with_fields(() => {
    write_file("index/title/cat", "5\n4\n")
    write_file("index/title:dog", "x\n")
    unsorted = "postings: index/title/cat: line 2: the ids aren't in ascending order\n"
    not_an_id = "postings: index/title:dog: line 1: expected an id from 0 to 4294967295\n"
    input = "-title:cat\ndog title:cat\ncat -title:cat\ntitle:dog\ncat dog\n"
    expect run_command("search index --method merge", input) == CommandResult {
      exit_code: 2,
      stdout: "error: no word to look for\nerror: bad list for title:cat\n"
        + "error: bad list for title:cat\nerror: bad list for title:dog\n2: 6 12\n",
      stderr: unsorted + unsorted + not_an_id,
    }
  })
}
