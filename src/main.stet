// decide [--list N] [--with NAME] [FILE]
//
// Reads a senate from the named file or standard input, and reports each bloc's power.
import io
import system
import ./chosen { Chosen }
import ./options
import ./printing { print_report }
import ./reading

fn main() -> u8 {
  asked = options.read() catch stop { return stop.report() }
  input = io.reader_or_stdin(asked.file?.path()).read_all() catch e {
    return report_error(2, "{e}")
  }

  rules = reading.parse(input) catch refusal { return report_error(1, refusal.message()) }

  var chosen: Chosen? = none
  if asked.bloc_name is some(name) {
    chosen = Chosen(rules, name)
      else return report_error(2, "--with: no rule's table has a bloc named \"{name}\"")
  }

  io.with_stdout(add => print_report(rules, chosen, asked.list_size, add)) catch e {
    return report_error(101, "the output is incomplete: {e}")
  }

  0
}

fn report_error(exit_code: u8, message: Str) -> u8 {
  io.report(exit_code, "decide: {system.unquoted_line(message)}")
}
