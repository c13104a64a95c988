// transpose FOLDER
//
// Turns the type switches in a Go package into methods on the types that they switch over.
import cli
import io
import ./edits
import ./folder
import ./golang { Go, Package }
import ./plan
import ./report
import ./toolchain
import ./trial

// Shows which case of each type switch in a Go package handles which type.
data Options {
  package: cli.File,      // the folder that holds the package
  diff: Bool,             // also show the changes that the moves would make
  only: List<Text>,       // move only the switches in this function, or in Type.Method (repeatable)
  trust_importers: Bool,  // promise that other packages pass in only the types in the grid
}

Options is cli.Cli { package as "FOLDER", only as "--only FUNCTION" }

data NoSuchSwitch { function: Text }

fn run(options: Options) {
  path = options.package.path()
  files = folder.read_sources(path)
  package = Package.load(files, toolchain.surroundings(path, Go.imports(files)))
  survey = package.survey()
  for function in options.only {
    if not survey.has_switch_in(function) { fail NoSuchSwitch { function } }
  }

  choices = plan.Choices { trusts_importers: options.trust_importers, only: options.only }
  outcome = trial.settle(package, survey, choices)
  io.write_stdout(report.describe(survey, outcome.plan))
  if options.diff {
    io.write_stdout(report.patch(edits.between(files, outcome.checked.files)))
  }
}

fn report_error(message: Str) -> u8 {
  io.print_error("transpose: {message}")
  1
}

fn main() -> u8 {
  options = cli.read<Options>("transpose") catch e { return cli.report(e) }
  run(options) catch e {
    return match e {
      golang.Invalid(invalid) => report_error(invalid.message)
      toolchain.Problem(problem) => report_error(problem.message)
      NoSuchSwitch(missing) =>
        report_error("--only names {missing.function}, which has no type switch")
      io.Error(failure) => report_error("{failure.unquoted()}")
    }
  }

  0
}
