// The command line: it reads the files, and prints what the other modules work out.
import cli
import cores
import io
import random
import ./answer
import ./dispatch { Choice, Table }
import ./failure { Cause, Failure }
import ./generate { LongSize }
import ./index { Index }
import ./intersection { Method }
import ./named_lists
import ./pieces { Pieces }
import ./query
import ./shape { Positive }
import ./table_file
import ./terms
import ./timings { Row, Timings }
import ./tuning { Disagreement }

// A file is only ever changed by a save, just after it has passed `check_out`. So has --out before
// anything is timed.
claim never uses files except [files.read, io.save]

claim before io.save(path, _, _) inside table_file.save {
  any table_file.check_out(out) returned _ { out.path() == path }
}

claim before tuning.measure(_, _) { table_file.check_out returned _ }
claim before tuning.measure_pieces(_, _, _) { table_file.check_out returned _ }

// An answer that can't have more ids than this is printed all at once.
const max_held_ids = 250_000

// Intersects sorted lists of document ids.
type Command =
  | tune(TuneOptions)  // time generated pairs, and write a dispatch table
  | tune_on(lists: PairedFiles, TuneOnOptions)  // the same, on pairs of your own lists
  | query(first: cli.File, second: cli.File, QueryOptions)  // print the ids that are in both lists
  | search(folder: cli.File, SearchOptions)  // answer each line of input, as in `cat dog -fox`

type PairedFiles = List<cli.File> where it.size > 0 and it.size % 2 == 0, "must come in pairs"
type TimePerMethod = Duration where it > 0s, "must be more than 0s"
type Limit = Int where it >= 0, "must be 0 or more"

data TuneOptions {
  out: cli.File,                 // where to write the dispatch table
  time: TimePerMethod = 15ms,    // how long to time each method, for each ratio and density
  size: LongSize = 100_000,      // how many ids the longer list has
  max_spacing: Positive = 1024,  // go down to a density of one id in this many
  seed: Int = 1,                 // the same seed makes the same lists
} where generate.fits(size, max_spacing), "--size times --max-spacing is too large for 32-bit ids"

data TuneOnOptions {
  out: cli.File,               // where to write the dispatch table
  time: TimePerMethod = 15ms,  // how long to time each method, for each ratio and density
}

data QueryOptions {
  table_file: cli.File?,  // the dispatch table that chooses the method
  method: Method?,        // the method to use, in place of a table
  explain: Bool,          // name the method on standard error
} where (table_file is none) != (method is none), "give either --table or --method"

data SearchOptions {
  table_file: cli.File?,  // the dispatch table that chooses each step's method
  method: Method?,        // the method to use, in place of a table
  explain: Bool,          // print each query's plan on standard error
  limit: Limit?,          // print only the first N ids of each answer
} where (table_file is none) != (method is none), "give either --table or --method"

Command is cli.Cli
QueryOptions is cli.Cli { table_file as "--table", method as "--method" }
SearchOptions is cli.Cli { table_file as "--table", method as "--method" }

fn load_choice(table_option: cli.File?, method_option: Method?) -> Choice {
  if table_option is some(file) { return :by_table(table_file.load(file)) }
  :named(method_option else panic("a command with no table names a method"))
}

fn print(text: [u8]) {
  claim if succeeds { io.printed() == text }

  if text.size > 0 {
    io.with_stdout(add => add(text)) catch e { fail failure.incomplete_output(e) }
  }
}

// All cores intersect pieces. A long answer is printed while later pieces are still being worked
// on, but that takes a millisecond to set up.
fn print_common_ids(method: Method, first: Pieces, second: Pieces) {
  if min(first.extent().size, second.extent().size) <= max_held_ids {
    print(query.all_lines(method, first, second))
  } else {
    _ = cores.fold(
      pieces.overlaps(first, second),
      :in_order,
      0,
      at => query.common_lines(method, first, second, at),
      (edit _, take text) => print(text),
    )
  }
}

fn disagreement(e: Disagreement) -> Failure {
  message = "{e.method.name} and merge disagree on lists of {e.first_size} and {e.second_size} ids"
  Failure { cause: :methods_disagree, message }
}

// Saves the table first, so that it isn't lost if nobody reads the report.
fn save_and_report(measured: Timings, out: cli.File) {
  table_file.save(out, measured.dispatch_table())
  io.write_stdout(measured.report()) catch e { fail failure.incomplete_output(e) }
}

// Only one density's lists are in memory at a time.
fn tune(options: TuneOptions) {
  table_file.check_out(options.out)
  var rng = random.new(options.seed), rows = List<Row>()
  for spacing in generate.powers_of_two(options.max_spacing) {
    pairs = generate.pairs(edit rng, options.size, spacing)
    rows.append(tuning.measure(pairs, options.time) catch e { fail disagreement(e) })
  }

  save_and_report(Timings { rows }, options.out)
}

fn tune_on(files: [cli.File], options: TuneOnOptions) {
  (lists, positions) = named_lists.load(files)
  table_file.check_apart_from_lists(options.out, files)
  table_file.check_out(options.out)
  pairs = positions.chunks(2).map(two => (two[0], two[1]))
  rows = tuning.measure_pieces(lists, pairs, options.time) catch e { fail disagreement(e) }
  if rows.is_empty() {
    fail failure.bad_input("every pair has an empty list, so there's nothing to time")
  }

  save_and_report(Timings { rows }, options.out)
}

fn run_query(first_file: cli.File, second_file: cli.File, options: QueryOptions) {
  // The method is the one that the user named, or that the table chose for these lists.
  claim before print_common_ids(method, first, second) {
    if options.table_file is none {
      options.method == method
    } else {
      any Table.choose(_, one, other) returned chosen {
        chosen == method and one.is_of(first.members()) and other.is_of(second.members())
      }
    }
  }

  (lists, positions) = named_lists.load([first_file, second_file])
  first = lists[positions[0]]
  second = lists[positions[1]]
  choice = load_choice(options.table_file, options.method)
  method = choice.method_for(first.extent(), second.extent())
  if options.explain { io.print_error("method: {method.name}") }
  print_common_ids(method, first, second)
}

// Prints the line's answer, and returns false if that's an error.
fn answer_line(edit index: Index, choice: Choice, line: [u8], options: SearchOptions) -> Bool {
  claim never uses files except [Index.load]

  reply = answer.of_query(edit index, choice, terms.parse(line))
  match reply {
    :found(_, steps) => if options.explain { io.print_error(steps.line()) }
    :bad_list(_, message) => _ = failure.bad_input(message).report()
    :no_word => {}
  }

  reply.print(options.limit) catch e { fail failure.incomplete_output(e) }
  reply is :found(..)
}

// Returns the exit code. An answer that's an error counts as bad input.
fn run_search(folder: cli.File, options: SearchOptions) -> u8 {
  var index = Index.open(folder.path()) catch e { fail failure.unreadable(e) }
  choice = load_choice(options.table_file, options.method)
  var exit_code: u8 = 0
  io.each_stdin_line(line => {
    if not answer_line(edit index, choice, line, options) { exit_code = Cause.bad_input.exit_code }
  }) catch io.Error(e) {
    fail failure.unreadable(e)
  }

  exit_code
}

// Returns the exit code of a command that ran to its end.
fn run(command: Command) -> u8 {
  match command {
    :tune(options) => tune(options)
    :tune_on(files, options) => tune_on(files, options)
    :query(first, second, options) => run_query(first, second, options)
    :search(folder, options) => return run_search(folder, options)
  }

  0
}

fn main() -> u8 {
  command = cli.read<Command>("postings") catch e { return cli.report(e) }
  run(command) catch e { e.report() }
}
