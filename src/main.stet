// apportion --size N [--max-loss N] [--final METHOD [--keep-held] [--winner NAME]...] [FILE]
//
// Reads the branches from a CSV file, or from standard input, and prints the report or a final
// list.
import cli
import io
import system
import ./allocation { Allocation, WrongAnswer }
import ./council { Council, Count, Refusal }
import ./final_list { DrawRefusal, FinalList, WrongWinner }
import ./methods { Method }
import ./report
import ./roster { RosterError }

// The report also tries a council that's one larger.
type CouncilSize = Int where 1 <= it < Int.max_value(), "has to be from 1 to 9223372036854775806"

// A plain Method won't do as an option, since cli would also take a name such as sainte_lague.
type MethodName { method: Method }

MethodName is Shown {
  fn text(self) -> Text { @method.name.replace("_", "-") }
}

MethodName is FromText {
  misfit = "has to be largest-remainder, dhondt, sainte-lague, huntington-hill or adams"

  fn read(text: Str) -> MethodName? {
    Method.all.map(method => MethodName { method }).first_where(name => name.text() == text)
  }
}

// Divides a council's places among branches by five standard methods. FILE is CSV with the columns
// branch and members, and optionally minimum, cap and held (its places in the sitting council).
// Without FILE, standard input is read. METHOD is largest-remainder, dhondt, sainte-lague,
// huntington-hill or adams.
data Options {
  size: CouncilSize,      // the number of places in the council
  max_loss: Count?,       // the most of its held places that a branch may lose
  final: MethodName?,     // print only this method's allocation, as CSV
  keep_held: List<Bool>,  // let a branch keep a tied place that it holds, without a draw
  winners: List<Text>,    // a branch that won a tied place by lot
  file: cli.File?,
}
  where keep_held.is_empty() or final is not none, "--keep-held needs --final",
    winners.is_empty() or final is not none, "--winner needs --final"

Options is cli.Cli {
  size as "--size N",
  max_loss as "--max-loss N",
  final as "--final METHOD",
  keep_held as "--keep-held",
  winners as "--winner NAME",
  file as "FILE"
}

type NotUtf8 {}
type NoHeldColumn { option: Text }

// Only a List may be repeated, which is why `keep_held` is one.
fn read_options() -> Options {
  cli.read<Options>("apportion", reject_repeats: true) catch e {
    fail if e.reason is :repeated { cli.invalid("apportion", "{e.name} is given twice") } else { e }
  }
}

fn output_for(options: Options) -> Text {
  keep_held = not options.keep_held.is_empty()
  bytes = io.reader_or_stdin(options.file?.path()).read_all()
  var branches = roster.read(bytes.utf8() else fail NotUtf8 {})
  for edit branch in branches {
    if branch.held is none {
      if keep_held { fail NoHeldColumn { option: "--keep-held" } }
      if options.max_loss is not none { fail NoHeldColumn { option: "--max-loss" } }
    }

    branch.max_loss = options.max_loss
  }

  // This is only for the reader. No method looks at the order.
  branches.sort_by(branch => (-branch.members, branch.name[..]))

  // A wrong option has to be found before any refusal.
  is_winner = final_list.find_winners(branches, options.winners)
  council = Council(options.size, branches)
  method = options.final?.method else return report.write(council)
  FinalList(Allocation.of(council, method), is_winner, keep_held).csv()
}

// Prints the message on standard error, with any control characters escaped, and returns the code.
fn stop(exit_code: u8, message: Str) -> u8 {
  io.report(exit_code, "apportion: {system.unquoted_line(message)}")
}

fn main() -> u8 {
  options = read_options() catch e { return cli.report(e) }
  text = output_for(options) catch e {
    return match e {
      Refusal(refusal) => stop(1, "refused: {refusal.reason()}")
      DrawRefusal(refusal) => stop(1, "refused: {refusal.reason()}")
      io.Error(error) => stop(2, "{error}")
      NotUtf8(_) => stop(2, "the input isn't UTF-8, so save it as \"CSV UTF-8\"")
      RosterError(error) => stop(2, error.reason())
      NoHeldColumn(missing) => stop(2, "{missing.option} needs a column named held")
      WrongWinner(wrong) => stop(2, wrong.reason())
      WrongAnswer(wrong) => stop(4, "bug: the {wrong.method.title} allocation failed its check")
    }
  }

  io.write_stdout(text) catch e { return stop(3, "the output is incomplete: {e}") }
  0
}
