// The command line, the files and the exit codes.
import cli
import io
import scan
import system
import ./board { Board }
import ./parser
import ./report
import ./scanning
import ./session
import ./times

// Runs one-switch communication boards, and counts the effort behind each sentence.
type Command =
  | run(board: cli.File, presses: cli.FileOrDash?, Run)  // print what timed presses say

data Run {
  trace: Bool,  // list what each press did
}

Command is cli.Cli
Run is cli.Cli

table Exit  | code: u8 {
  bad_input | 2
}

type Stop { exit: Exit, message: Text }

fn bad_input(message: Str) -> Stop { Stop { exit: :bad_input, message } }

fn mistake_in(file: Str, mistake: scan.ParseError) -> Stop {
  bad_input("{file}:{mistake.line}:{mistake.column}: {mistake.message}")
}

fn read_board(file: cli.File) -> Board {
  text = io.read_text(file.path()) catch e { fail bad_input(e.unquoted()) }
  parser.parse_board(text) catch e { fail mistake_in(file.text(), e) }
}

// Reads standard input if there's no file.
fn read_presses(file: cli.File?) -> List<scanning.Millis> {
  name = file?.text() else "standard input"
  bytes = io.reader_or_stdin(file?.path()).read_all() catch e { fail bad_input(e.unquoted()) }
  text = bytes.utf8() else fail bad_input("{name}: not UTF-8 text")
  times.parse_presses(text) catch e { fail mistake_in(name, e) }
}

fn run(board_file: cli.File, presses_file: cli.File?, options: Run) -> Text {
  board = read_board(board_file)
  presses = read_presses(presses_file)
  listing = if options.trace { report.listing(board, presses) } else { "" }
  listing + report.outcome(session.replay(board, presses))
}

fn main() -> u8 {
  command = cli.read<Command>("oneswitch") catch e { return cli.report(e) }
  output = match command {
    :run(board, presses, options) => run(board, presses?.file(), options)
  } catch stop {
    return io.report(stop.exit.code, "oneswitch: {system.unquoted_line(stop.message)}")
  }

  io.with_stdout(add => add(output))
  0
}
