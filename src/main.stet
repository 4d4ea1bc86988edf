// The command line, the files and the exit codes.
import cli
import io
import scan
import system
import ./board { Board }
import ./checked_plan { propose }
import ./meter { Budget }
import ./parser
import ./plan { NotFound }
import ./plan_report
import ./request { Measure, Request }
import ./run_report
import ./sentences { Sentence }
import ./session
import ./survey { Row }
import ./survey_report
import ./times
import ./usage

// Runs one-switch communication boards, and counts the effort behind each sentence.
type Command =
  // print what timed presses say
  | run(board: cli.File, presses: cli.FileOrDash?, RunOptions)
  // find presses that say a sentence
  | plan(board: cli.File, sentence: Text, SearchOptions)
  // add up a list's effort
  | survey(board: cli.File, list: cli.FileOrDash, SearchOptions, SurveyOptions)

data RunOptions {
  trace: Bool,  // list what each press did
}

type MaxPresses = Int where it >= 0

type MaxWaiting = Duration
  where it >= 0s and it.micros() % 1000 == 0, "has to be whole milliseconds, from 0s up"

data SearchOptions {
  least: Measure = :waiting,   // what to keep smallest
  max_presses: MaxPresses?,    // allow at most N presses
  max_waiting: MaxWaiting?,    // allow at most this long, as in 45s
  budget: Budget = 5_000_000,  // give up after N steps of search
}

fn SearchOptions.request(self, sentence: Str) -> Request {
  Request {
    sentence,
    budget: @budget,
    least: @least,
    max_presses: @max_presses,
    max_waiting: @max_waiting.map(limit => limit.ms()),
  }
}

fn SearchOptions.has_limits(self) -> Bool { @max_presses is not none or @max_waiting is not none }

data SurveyOptions {
  against: cli.File?,  // compare with this earlier board
  buttons: Bool,       // show how much of the effort goes on each button
}

Command is cli.Cli
SearchOptions is cli.Cli { least as "--least" }
RunOptions is cli.Cli
SurveyOptions is cli.Cli { against as "--against OLD" }

table Exit    | code: u8 {
  success     | 0
  no_way      | 1
  bad_input   | 2
  gave_up     | 3
  lost_output | 4
}

type Stop { exit: Exit, message: Text }

fn bad_input(message: Str) -> Stop { Stop { exit: :bad_input, message } }

fn mistake_in(file: Str, mistake: scan.ParseError) -> Stop {
  bad_input("{file}:{mistake.line}:{mistake.column}: {mistake.message}")
}

fn read_board(file: cli.File) -> Board {
  text = io.read_text(file.path()) catch e { fail bad_input(e.unquoted()) }
  parser.parse_board(text) catch e { fail mistake_in(file.text(), e) }
}

// Reads presses or sentences, from standard input if there's no file.
fn read_input<T: Owned>(
  file: cli.File?,
  parse: fn(Str) -> List<T> fails scan.ParseError,
) -> List<T> {
  name = file?.text() else "standard input"
  bytes = io.reader_or_stdin(file?.path()).read_all() catch e { fail bad_input(e.unquoted()) }
  text = bytes.utf8() else fail bad_input("{name}: not UTF-8 text")
  parse(text) catch e { fail mistake_in(name, e) }
}

fn run(board_file: cli.File, presses_file: cli.File?, options: RunOptions) -> Text {
  board = read_board(board_file)
  presses = read_input(presses_file, times.parse_presses)
  listing = if options.trace { run_report.listing(board, presses) } else { "" }
  listing + run_report.summary(session.replay(board, presses))
}

fn no_plan(failure: NotFound, sentence: Str) -> Stop {
  // A search that gave up is never reported as a sentence that can't be said.
  claim result.exit.code == if failure.reason is :out_of_budget { 3 } else { 1 }

  exit: Exit = match failure.reason {
    :unwritten(_) | :impossible | :over_limits => :no_way
    :out_of_budget => :gave_up
  }

  Stop { exit, message: plan_report.explanation(failure, sentence) }
}

fn plan(board_file: cli.File, sentence: Str, options: SearchOptions) -> Text {
  // The plan is for the sentence and the limits that were given, and it's returned unchanged.
  claim before propose(_, asked) {
    asked.sentence == sentence
      and asked.budget == options.budget
      and asked.least == options.least
      and asked.max_presses == options.max_presses
      and asked.max_waiting == options.max_waiting.map(limit => limit.ms())
  }

  claim if succeeds {
    last propose returned proposed and proposed.printed == result
  }

  board = read_board(board_file)
  request = options.request(sentence)
  checked = propose(board, request) catch failure { fail no_plan(failure, sentence) }
  checked.printed
}

fn plan_each(
  board: Board,
  old_board: Board?,
  list: [Sentence],
  options: SearchOptions,
) -> List<Row> {
  // Each sentence is planned by itself, with all of the limits and the budget, on each board.
  claim result.size == list.size
  claim every at, row in result {
    request = options.request(list[at].text)
    row.sentence == list[at]
      and row.outcome == survey.outcome_of(board, request)
      and if old_board is some(earlier) {
        row.before == survey.outcome_of(earlier, request)
      } else {
        row.before is none
      }
  }

  list.map(sentence => {
    request = options.request(sentence.text)
    before = old_board.map(earlier => survey.outcome_of(earlier, request))
    Row { sentence, outcome: survey.outcome_of(board, request), before }
  })
}

fn survey_exit(rows: [Row]) -> Exit {
  if rows.any(row => row.outcome is :refused) { return :no_way }
  if rows.any(row => row.outcome is :gave_up) { :gave_up } else { :success }
}

fn survey_list(
  board_file: cli.File,
  list_file: cli.File?,
  options: SearchOptions,
  extras: SurveyOptions,
) -> (Text, Exit) {
  board = read_board(board_file)
  old_board = extras.against.map(file => read_board(file))
  rows = plan_each(board, old_board, read_input(list_file, sentences.parse_sentences), options)

  var output = survey_report.sentences(rows, options.least, options.has_limits())
  if old_board is not none { output.add(survey_report.compared_line(rows)) }
  if extras.buttons {
    output.add("\n" + survey_report.buttons(usage.by_button(board, rows)))
  }

  (output, survey_exit(rows))
}

// Returns the exit code, which is that of `exit` unless the output is lost.
fn print(output: Str, exit: Exit = :success) -> u8 {
  io.write_stdout(output) catch e {
    return io.report(Exit.lost_output.code, "oneswitch: the output is incomplete: {e}")
  }

  exit.code
}

fn main() -> u8 {
  command = cli.read<Command>("oneswitch", prints_help: false) catch e {
    if e.reason is :help { return print(e.help.map(line => "{line}\n").join("")) }
    return cli.report(e)
  }

  (output, exit) = match command {
    :run(board, presses, options) => (run(board, presses?.file(), options), Exit.success)
    :plan(board, sentence, options) => (plan(board, sentence, options), Exit.success)
    :survey(board, list, options, extras) => survey_list(board, list.file(), options, extras)
  } catch stop {
    return io.report(stop.exit.code, "oneswitch: {system.unquoted_line(stop.message)}")
  }

  print(output, exit)
}
