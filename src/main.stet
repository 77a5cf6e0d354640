// The command line: it reads the files, and prints what the other modules work out.
import cli
import io
import system
import ./intersection { Method }
import ./postings { Postings }

// Intersects sorted lists of document ids.
type Command =
  | query(first: cli.File, second: cli.File, QueryOptions)  // print the ids that are in both lists

data QueryOptions {
  method: Method = :merge,  // how to intersect them
}

Command is cli.Cli
QueryOptions is cli.Cli { method as "--method" }

// The ways that a run can fail. Each one holds the message for the user.
type Failure = bad_input(Text) | write_failed(Text)

fn read_file(file: cli.File) -> List<u8> {
  io.read(file.path()) catch e { fail Failure.bad_input("{e.unquoted()}") }
}

fn load_list(file: cli.File) -> Postings {
  text = read_file(file)
  postings.parse(text) catch e {
    fail Failure.bad_input("{file.text()}: line {e.line_number}: {e.problem.message}")
  }
}

fn print_ids(ids: [u32]) {
  io.with_stdout(add => for id in ids { add("{id}\n") }) catch e {
    fail Failure.write_failed("the output is incomplete: {e.unquoted()}")
  }
}

fn query(first_file: cli.File, second_file: cli.File, options: QueryOptions) {
  first = load_list(first_file)
  second = load_list(second_file)
  print_ids(intersection.intersect(options.method, first, second))
}

fn run(command: Command) {
  match command {
    :query(first, second, options) => query(first, second, options)
  }
}

// Prints the message on standard error, with any control characters escaped, and returns the code.
fn report_error(exit_code: u8, message: Str) -> u8 {
  io.report(exit_code, "postings: {system.unquoted_line(message)}")
}

fn main() -> u8 {
  command = cli.read<Command>("postings") catch e { return cli.report(e) }
  run(command) catch failure {
    return match failure {
      :bad_input(message) => report_error(2, message)
      :write_failed(message) => report_error(3, message)
    }
  }

  0
}
