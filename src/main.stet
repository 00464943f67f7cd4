// A fabulist who makes fables to order. He reads and prints whole lines.
import cli
import io
import ./layout { Page }
import ./menus
import ./session { Session }

// How many plots he tries for a cast. This takes a second or two.
const attempts = 20_000

// Tells fables made to order. Run it, and type help.
data Options {}

Options is cli.Cli

fn print(page: Page) {
  for line in page.lines { Console.print(line) }
  Console.print("")
}

fn converse(plots_to_try: Size) {
  var session = Session(plots_to_try), input = io.stdin()
  print(menus.greeting())
  while not session.is_over {
    line = input.read_line() else break
    print(session.reply(line.utf8_lossy()))
  }
}

fn main() -> u8 {
  _ = cli.read<Options>("fables") catch e { return cli.report(e) }
  converse(attempts) catch e { return io.report(1, "fables: {e}") }
  0
}
