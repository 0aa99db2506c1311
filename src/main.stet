// apportion --size N [--max-loss N] [--final METHOD [--keep-held] [--winner NAME]...] [FILE]
//
// Reads the branches from a CSV file, or from standard input, and prints the report or a final
// list.
import cli
import io
import system
import ./allocation { Allocation, WrongAnswer }
import ./council { Branch, Council, Count, Refusal }
import ./final_list { DrawRefusal, FinalList, WrongWinner }
import ./methods { Method }
import ./report
import ./roster { Roster, RosterError }

// The report also tries a council that's one larger.
type CouncilSize = Int where 1 <= it < Int.max_value(), "has to be from 1 to 9223372036854775806"

// A plain Method won't do as an option, since cli would also take a name such as sainte_lague.
type MethodName { method: Method }

MethodName is Shown {
  fn text(self) -> Text { @method.name.replace("_", "-") }
}

MethodName is FromText {
  misfit = "has to be largest-remainder, dhondt, sainte-lague, huntington-hill or adams"

  fn read(text: Str) -> MethodName? {
    Method.all.map(method => MethodName { method }).first_where(name => name.text() == text)
  }
}

// Divides a council's places among branches by five standard methods. FILE is CSV with the columns
// branch and members, and optionally minimum, cap and held (its places in the sitting council).
// Without FILE, standard input is read. METHOD is largest-remainder, dhondt, sainte-lague,
// huntington-hill or adams.
data Options {
  size: CouncilSize,           // the number of places in the council
  max_loss: Count?,            // the most of its held places that a branch may lose
  final: MethodName?,          // print only this method's allocation, as CSV
  // This flag may be repeated, which `reject_repeats` only allows of a List. Use `keep_held()`.
  keep_held_uses: List<Bool>,  // let a branch keep a tied place that it holds, without a draw
  winners: List<Text>,         // a branch that won a tied place by lot
  file: cli.File?,
}
  where keep_held_uses.is_empty() or final is not none, "--keep-held needs --final",
    winners.is_empty() or final is not none, "--winner needs --final"

Options is cli.Cli {
  size as "--size N",
  max_loss as "--max-loss N",
  final as "--final METHOD",
  keep_held_uses as "--keep-held",
  winners as "--winner NAME",
  file as "FILE"
}

fn Options.keep_held(self) -> Bool { not @keep_held_uses.is_empty() }

// Names an option that was given and needs the file to have a `held` column.
fn Options.one_that_needs_held(self) -> Text? {
  if @keep_held() { "--keep-held" } else if @max_loss is not none { "--max-loss" } else { none }
}

fn read_options() -> Options {
  cli.read<Options>("apportion", reject_repeats: true) catch e {
    fail if e.reason is :repeated { cli.invalid("apportion", "{e.name} is given twice") } else { e }
  }
}

type NotUtf8 {}
type NoHeldColumn { option: Text }

fn output_for(options: Options) -> Text {
  Roster { branches: listed, has_held_column } = take read_roster(options.file)
  if not has_held_column and options.one_that_needs_held() is some(option) {
    fail NoHeldColumn { option }
  }

  branches = largest_first(with_max_loss(listed, options.max_loss))

  // A wrong option has to be found before any refusal.
  is_winner = final_list.find_winners(branches, options.winners)
  council = Council(options.size, branches)
  method = options.final?.method else return report.write(council, has_held_column)
  FinalList(Allocation.of(council, method), is_winner, options.keep_held()).csv(has_held_column)
}

// Reads standard input if there's no file.
fn read_roster(file: cli.File?) -> Roster {
  bytes = io.reader_or_stdin(file?.path()).read_all()
  roster.read(bytes.utf8() else fail NotUtf8 {})
}

fn with_max_loss(take branches: List<Branch>, max_loss: Count?) -> List<Branch> {
  for edit branch in branches { branch.max_loss = max_loss }
  branches
}

// This is only for the reader. No method looks at the order.
fn largest_first(take branches: List<Branch>) -> List<Branch> {
  branches.sort_by(branch => (-branch.members, branch.name[..]))
  branches
}

// Prints the message on standard error, with any control characters escaped, and returns the code.
fn stop(exit_code: u8, message: Str) -> u8 {
  io.report(exit_code, "apportion: {system.unquoted_line(message)}")
}

fn main() -> u8 {
  options = read_options() catch e { return cli.report(e) }
  text = output_for(options) catch e {
    return match e {
      Refusal(refusal) => stop(1, "refused: {refusal.reason()}")
      DrawRefusal(refusal) => stop(1, "refused: {refusal.reason()}")
      io.Error(error) => stop(2, "{error}")
      NotUtf8(_) => stop(2, "the input isn't UTF-8, so save it as \"CSV UTF-8\"")
      RosterError(error) => stop(2, error.reason())
      NoHeldColumn(missing) => stop(2, "{missing.option} needs a column named held")
      WrongWinner(wrong) => stop(2, wrong.reason())
      WrongAnswer(wrong) => stop(4, "bug: the {wrong.method.title} allocation failed its check")
    }
  }

  io.write_stdout(text) catch e { return stop(3, "the output is incomplete: {e}") }
  0
}
