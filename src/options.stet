// Reads the command line. The comments on `Arguments` and its fields are the text of --help.
import cli
import io

pub data Options {
  file: cli.FileOrDash?,
  list_size: Size,
  // The name after --with.
  bloc_name: Text?,
}

// Reports how often each voting bloc is decisive. The input has up to 30 blocs, and one or more
// rules. Later rules are compared with the first. Each line gives seats, regions and committees:
//
//     bloc Hill Farmers: 30 2 1
//     rule current: 51 0 0
//
// A rule's threshold may be a share of the total, as a fraction or a percentage. With > in front,
// a coalition has to exceed it:
//
//     rule reform: 66.67% >1/2 0
//
// Under any rule but the first, these lines change the senate for that rule alone:
//
//     set Harbor Guilds: 30 2 2
//     admit New Towns: 8 1 0
//     drop Outer Isles
//     merge Hill Farmers + River Towns
//
// In a merge, put a name in quotes if the report's lists do, as in "Greens + Left" + Farmers.
//
// With --with, each list has only the minimal winning coalitions that one bloc is in. Write its
// name as any rule's table does. Another case of letters usually works too. A bloc is followed into
// a merge only if it has a `bloc` line.
//
data Arguments {
  file: cli.FileOrDash?,          // the senate, or standard input if it's left out
  list: Size = 10,                // list up to N minimal winning coalitions for each rule
  with_names: List<cli.AnyText>,  // count and list only the ones that this bloc is in
}

// cli would keep just the last of two --with options, and its reject_repeats would refuse a second
// --list too. So `with_names` is a List, only so that `read` can refuse a second one.
Arguments is cli.Cli {
  file as "FILE", list as "-l --list N", with_names as "--with NAME"
}

// Why there are no options to run with. To cli, a request for help is an error too.
pub type Stop = from_cli(cli.Error) | second_with

pub fn read() -> Options {
  given = cli.read<Arguments>("decide", prints_help: false) catch e { fail Stop.from_cli(e) }
  if given.with_names.size > 1 { fail Stop.second_with }
  Options { file: given.file, list_size: given.list, bloc_name: given.with_names.first()?.text() }
}

// Prints the help or the mistake, and returns the exit code.
pub fn Stop.report(self) -> u8 {
  match self {
    :from_cli(e) if e.reason is :help => {
      print_help(e.help)
      0
    }
    :from_cli(e) => cli.report(e)
    :second_with => io.report(2, "decide: --with can be given only once")
  }
}

// cli says that any List can be repeated, but the help mustn't invite a second --with.
fn print_help(lines: [LogLine]) {
  for line in lines { Console.print("{line}".trim_suffix(" (can be repeated)")) }
}
