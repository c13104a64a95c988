// transpose FOLDER
//
// Turns the type switches in a Go package into methods on the types that they switch over.
import cli
import io
import system
import ./folder
import ./golang { Package }

// Shows which case of each type switch in a Go package handles which type.
data Options {
  package: cli.File,  // the folder that holds the package
}

Options is cli.Cli { package as "FOLDER" }

fn run(options: Options) {
  package = Package.load(folder.read_sources(options.package.path()))
  io.write_stdout("package {package.name()}\n")
}

fn report_error(message: Str) -> u8 { io.report(1, "transpose: {system.unquoted_line(message)}") }

fn main() -> u8 {
  options = cli.read<Options>("transpose") catch e { return cli.report(e) }
  run(options) catch e {
    return match e {
      golang.Invalid(invalid) => report_error(invalid.message)
      io.Error(failure) => report_error("{failure.unquoted()}")
    }
  }

  0
}
