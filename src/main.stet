// The command: it reads the definitions files, and reports what's wrong with them.
import cli
import io
import ./blocks { File }
import ./catalog
import ./problems { Refused }

// Writes SQL and a data dictionary from shared metric definitions.
type Command =
  | check(files: Files)  // report any mistakes in the definitions, and write nothing

type Files = List<cli.File> where it.size > 0

Command is cli.Cli

fn read_files(files: [cli.File]) -> List<File> {
  files.map(file => File { name: "{file}", text: io.read_text(file.path()) })
}

fn run(command: Command) {
  match command {
    :check(files) => Console.print("ok: {catalog.read(read_files(files)).summary()}")
  }
}

fn report_refusal(refused: Refused) -> u8 {
  for problem in refused.problems { io.print_error("{problem.place}: {problem.message}") }
  1
}

fn main() -> u8 {
  command = cli.read<Command>("metrics") catch e { return cli.report(e) }
  run(command) catch e {
    return match e {
      Refused(refused) => report_refusal(refused)
      io.Error(error) => io.report(2, "metrics: {error}")
    }
  }

  0
}
