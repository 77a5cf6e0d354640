// The simulated machines on which the tests in end_to_end/ run the real main.
import server/scenarios { CommandResult, write_file }

pub const table_text = `
  {"bands": [{"from_spacing": 1, "ranges": [
    {"from_ratio": 1, "method": "bitset"}, {"from_ratio": 5, "method": "gallop"}]}]}
  `

// Runs a test's commands on a machine that starts with these files.
pub fn with_tool(scene: fn()) {
  scenarios.run(
    main,
    autostart: false,
    files: [
      ("odd", "1 3 5 7 9\n"),
      ("primes", "2\n3\n5\n7\n"),
      ("seven", "7"),
      ("empty", ""),
      ("table", table_text),
    ],
    scene,
  )
}

// Runs a test's commands on a machine that starts with a folder of lists.
pub fn with_index(scene: fn()) {
  scenarios.run(
    main,
    autostart: false,
    files: [
      ("index/cat", "2\n4\n6\n8\n10\n12\n"),
      ("index/dog", "3\n6\n9\n12\n"),
      ("index/fox", "4\n7\n12\n"),
      ("index/the", "1\n2\n3\n4\n5\n6\n7\n8\n9\n10\n11\n12\n"),
      ("index/bad", "5\n4\n"),
      ("index/worse", "1\nx\n"),
    ],
    scene,
  )
}

// The same folder, with two fields.
pub fn with_fields(scene: fn()) {
  with_index(() => {
    write_file("index/title/cat", "4\n6\n12\n")
    write_file("index/title/dog", "3\n12\n")
    write_file("index/author/ann", "1\n4\n9\n12\n")
    scene()
  })
}

pub fn refusal(message: Str) -> CommandResult {
  CommandResult { exit_code: 2, stderr: "postings: {message}\n" }
}
