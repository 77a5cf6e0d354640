// The command line: it reads the files, and prints what the other modules work out.
import cli
import io
import system
import ./dispatch { Table }
import ./intersection { Method }
import ./postings { Postings }

// Intersects sorted lists of document ids.
type Command =
  | query(first: cli.File, second: cli.File, QueryOptions)  // print the ids that are in both lists

data QueryOptions {
  table_file: cli.File?,  // the dispatch table that chooses the method
  method: Method?,        // the method to use, in place of a table
  explain: Bool,          // name the method on standard error
} where (table_file is none) != (method is none), "give either --table or --method"

Command is cli.Cli
QueryOptions is cli.Cli { table_file as "--table", method as "--method" }

// The ways that a run can fail. Each one holds the message for the user.
type Failure = bad_input(Text) | write_failed(Text)

fn read_file(file: cli.File) -> List<u8> {
  io.read(file.path()) catch e { fail Failure.bad_input("{e.unquoted()}") }
}

fn load_list(file: cli.File) -> Postings {
  text = read_file(file)
  postings.parse(text) catch e {
    fail Failure.bad_input("{file.text()}: line {e.line_number}: {e.problem.message}")
  }
}

fn load_table(file: cli.File) -> Table {
  text = read_file(file)
  dispatch.parse(text) catch e { fail Failure.bad_input("{file.text()}: {e}") }
}

fn print_ids(ids: [u32]) {
  io.with_stdout(add => for id in ids { add("{id}\n") }) catch e {
    fail Failure.write_failed("the output is incomplete: {e.unquoted()}")
  }
}

fn query(first_file: cli.File, second_file: cli.File, options: QueryOptions) {
  first = load_list(first_file)
  second = load_list(second_file)
  method = if options.table_file is some(file) {
    load_table(file).choose(first, second)
  } else {
    options.method else panic("a query with no table names a method")
  }

  if options.explain { io.print_error("method: {method.name}") }
  print_ids(intersection.intersect(method, first, second))
}

fn run(command: Command) {
  match command {
    :query(first, second, options) => query(first, second, options)
  }
}

// Prints the message on standard error, with any control characters escaped, and returns the code.
fn report_error(exit_code: u8, message: Str) -> u8 {
  io.report(exit_code, "postings: {system.unquoted_line(message)}")
}

fn main() -> u8 {
  command = cli.read<Command>("postings") catch e { return cli.report(e) }
  run(command) catch failure {
    return match failure {
      :bad_input(message) => report_error(2, message)
      :write_failed(message) => report_error(3, message)
    }
  }

  0
}
