// The command line, and all of the program's input and output.
import cli
import io
import system
import ./history
import ./holdings
import ./inventory
import ./mistake { Mistake, Mistakes }
import ./source { Source }

// Keeps libraries' statements of their journal holdings up to date.
type Command =
  | expand(files: Files, Expand)  // list each issue that the files hold or lack

type Files = List<cli.File> where it.size > 0

data Expand {
  history: Files,  // a file of publishing histories
}

Command is cli.Cli
Expand is cli.Cli { history as "--history FILE" }

fn read_source(file: cli.File) -> Source {
  Source { name: file.text(), text: io.read_text(file.path()) }
}

fn read_sources(files: [cli.File]) -> List<Source> { files.map(file => read_source(file)) }

fn expand(files: [cli.File], options: Expand) {
  histories = history.parse(read_sources(options.history))
  libraries = read_sources(files).map(file => holdings.parse(file))
  rows = inventory.rows(libraries, histories)
  io.with_stdout(add => add(rows))
}

fn run(command: Command) {
  match command {
    :expand(files, options) => expand(files, options)
  }
}

fn report_mistakes(mistakes: [Mistake]) -> u8 {
  for found in mistakes { Log.line(system.unquoted_line(found.message)) }
  1
}

fn main() -> u8 {
  command = cli.read<Command>("holdings") catch e { return cli.report(e) }
  run(command) catch failure {
    return match failure {
      Mistake(one) => report_mistakes([one])
      Mistakes(several) => report_mistakes(several.all)
      io.Error(e) => io.report(2, "holdings: {e}")
    }
  }

  0
}
