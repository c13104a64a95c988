// transpose FOLDER
//
// Turns the type switches in a Go package into methods on the types that they switch over.
import cli
import io
import ./folder
import ./golang { Go, Package }
import ./report
import ./toolchain

// Shows which case of each type switch in a Go package handles which type.
data Options {
  package: cli.File,  // the folder that holds the package
}

Options is cli.Cli { package as "FOLDER" }

fn run(options: Options) {
  path = options.package.path()
  files = folder.read_sources(path)
  package = Package.load(files, toolchain.surroundings(path, Go.imports(files)))
  io.write_stdout(report.describe(package.survey()))
}

fn report_error(message: Str) -> u8 {
  io.print_error("transpose: {message}")
  1
}

fn main() -> u8 {
  options = cli.read<Options>("transpose") catch e { return cli.report(e) }
  run(options) catch e {
    return match e {
      golang.Invalid(invalid) => report_error(invalid.message)
      toolchain.Problem(problem) => report_error(problem.message)
      io.Error(failure) => report_error("{failure.unquoted()}")
    }
  }

  0
}
