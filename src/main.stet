// The racksheets command. This is the only module that reads, prints or saves anything.
import cli
import io
import system
import ./placement
import ./report

// Draws front, rear and side views of equipment racks, down to each socket.
type Command =
  | check(inventory: cli.File)  // name any clashes, or list the free spaces

Command is cli.Cli

const refused_code: u8 = 1
const unreadable_code: u8 = 2

fn complain(message: Str) { Log.line("racksheets: {system.unquoted_line(message)}") }

fn main() -> u8 {
  command = cli.read<Command>("racksheets") catch e { return cli.report(e) }
  :check(inventory) = command
  text = io.read_text(inventory.path()) catch e {
    complain("{e}")
    return unreadable_code
  }

  racks = placement.racks_in(text) catch refusal {
    for problem in refusal.problems { complain("line {problem.line}: {problem.message}") }
    return refused_code
  }

  Console.print(racks.map(rack => report.text(rack)).join("\n").trim_end())
  0
}
