// The command: it reads the definitions files, and checks them or builds from them.
import cli
import io
import ./blocks { File }
import ./catalog { Catalog }
import ./folder { InTheWay }
import ./outputs
import ./problems { Refused }

// Nothing is saved or removed until all the definitions have been accepted.
claim before io.save(_, _) { catalog.read returned _ }
claim before io.remove(_, _) { catalog.read returned _ }
claim never uses files except [files.read, folder.update]

// Writes SQL and a data dictionary from shared metric definitions.
type Command =
  | check(files: Files)                // report any mistakes in the definitions, and write nothing
  | build(files: Files, BuildOptions)  // write a SQL file for each report, and dictionary.md

type Files = List<cli.File> where it.size > 0

data BuildOptions {
  out: cli.File,  // the folder to write to
}

Command is cli.Cli
BuildOptions is cli.Cli { out as "-o --out FOLDER" }

fn read_catalog(files: [cli.File]) -> Catalog {
  catalog.read(files.map(file => File { name: "{file}", text: io.read_text(file.path()) }))
}

fn build(files: [cli.File], out: Path) {
  wanted = outputs.all(read_catalog(files))
  removed = folder.update(out, wanted)
  for output in wanted { Console.print("wrote {output.name}") }
  for name in removed { Console.print("removed {name}") }
}

fn run(command: Command) {
  match command {
    :check(files) => Console.print("ok: {read_catalog(files).summary()}")
    :build(files, options) => build(files, options.out.path())
  }
}

fn report_refusal(refused: Refused) -> u8 {
  for problem in refused.problems { io.print_error("{problem.place}: {problem.message}") }
  1
}

fn main() -> u8 {
  command = cli.read<Command>("metrics") catch e { return cli.report(e) }
  run(command) catch e {
    return match e {
      Refused(refused) => report_refusal(refused)
      InTheWay(file) =>
        io.report(2, "metrics: {file.name} wasn't generated, so it won't be replaced")
      io.Error(error) => io.report(2, "metrics: {error}")
    }
  }

  0
}
