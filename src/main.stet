import cli
import error
import io
import ./chart
import ./output_folder { NotOurs }
import ./problem { Problem }
import ./series { Report, Series }
import ./sheets

// Expands a cold atom experiment's stages into a tick-exact table for each device.
type Command =
  | check(file: cli.File)         // compile every shot and summarize it, but write nothing
  | build(file: cli.File, Build)  // write the tables and a timing chart for every shot

data Build {
  out: cli.File,  // the folder to write, which replaces an earlier build there
}

Command is cli.Cli
Build is cli.Cli { out as "-o --out FOLDER" }

const exit_mistake: u8 = 1  // in the experiment
const exit_trouble: u8 = 2  // with the command line or the files

// Files change only by the one function that replaces a folder whole, and only `run` gets to it.
claim never uses files except [files.read, output_folder.save]
claim never uses files except [files.read, run]

fn main() -> u8 {
  command = cli.read<Command>("coldtime") catch e { return cli.report(e) }
  file = command.file()
  source = io.read_text(file.path()) catch e { return io.report(exit_trouble, "error: {e}") }
  warnings = run(command, source) catch e {
    return match e {
      Problem(mistake) => {
        io.print_error(mistake.explain("{file}", source))
        exit_mistake
      }
      NotOurs(found) => io.report(
        exit_trouble,
        "error: not replacing the output folder, since no build wrote {found.name} in it",
      )
      error.Error(reason) =>
        io.report(exit_trouble, "error: can't write the output folder: {reason}")
      io.Error(reason) => io.report(exit_trouble, "error: {reason}")
    }
  }

  for warning in problem.as_warnings(warnings, "{file}", source) { io.print_error(warning) }
  0
}

fn Command.file(self) -> cli.File {
  match self {
    :check(file) | :build(file, _) => file
  }
}

// Returns the warnings, so that a run that fails prints none.
fn run(command: Command, source: Str) -> List<Problem> {
  claim output_folder.save.calls.size <= 1
  claim if command is :check(_) { output_folder.save never called }

  shots = Series(source)
  report = match command {
    :check(_) => shots.compile((_, _) => {})
    :build(_, options) => build(shots, options.out.path())
  }

  io.write_stdout(report.summary)
  report.warnings
}

fn build(shots: Series, folder: Path) -> Report {
  var report = Report { summary: "", warnings: [] }, shot_list = sheets.ShotList()
  output_folder.save(folder, add => {
    report = shots.compile((name, shot) => {
      shot_list.add(name, shot)
      add(:folder(name))
      add(:file("{name}/chart.svg", chart.draw(name, shot)))
      add(:file("{name}/commands.csv", sheets.commands(shot)))
      for program in shot.programs {
        add(:file("{name}/{program.device.name}.table.csv", sheets.device_table(program)))
      }
    })

    add(:file("shots.csv", shot_list.take_text()))
  })

  report
}
