// apportion --size N [FILE]
//
// Reads the branches from a CSV file, or from standard input, and prints the report.
import cli
import io
import system
import ./allocation { WrongAnswer }
import ./council { Council, Count, Refusal }
import ./report
import ./roster { RosterError }

// The report also tries a council that's one larger.
type CouncilSize = Int where 1 <= it < Int.max_value(), "has to be from 1 to 9223372036854775806"

// Divides a council's places among branches by five standard methods. FILE is CSV with the columns
// branch and members, and optionally minimum, cap and held (its places in the sitting council).
// Without FILE, standard input is read.
data Options {
  size: CouncilSize,  // the number of places in the council
  max_loss: Count?,   // the most of its held places that a branch may lose
  file: cli.File?,
}

Options is cli.Cli {
  size as "--size N", max_loss as "--max-loss N", file as "FILE"
}

type NotUtf8 {}
type NoHeldColumn {}

fn report_for(options: Options) -> Text {
  bytes = io.reader_or_stdin(options.file?.path()).read_all()
  var branches = roster.read(bytes.utf8() else fail NotUtf8 {})
  for edit branch in branches {
    if options.max_loss is not none and branch.held is none { fail NoHeldColumn {} }
    branch.max_loss = options.max_loss
  }

  // This is only for the reader. No method looks at the order.
  branches.sort_by(branch => (-branch.members, branch.name[..]))
  report.write(Council(options.size, branches))
}

// Prints the message on standard error, with any control characters escaped, and returns the code.
fn stop(exit_code: u8, message: Str) -> u8 {
  io.report(exit_code, "apportion: {system.unquoted_line(message)}")
}

fn main() -> u8 {
  options = cli.read<Options>("apportion") catch e { return cli.report(e) }
  text = report_for(options) catch e {
    return match e {
      Refusal(refusal) => stop(1, "refused: {refusal.reason()}")
      io.Error(error) => stop(2, "{error}")
      NotUtf8(_) => stop(2, "the input isn't UTF-8, so save it as \"CSV UTF-8\"")
      RosterError(error) => stop(2, error.reason())
      NoHeldColumn(_) => stop(2, "--max-loss needs a column named held")
      WrongAnswer(wrong) => stop(4, "bug: the {wrong.method.title} allocation failed its check")
    }
  }

  io.write_stdout(text) catch e { return stop(3, "the output is incomplete: {e}") }
  0
}
