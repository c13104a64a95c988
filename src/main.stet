// transpose FOLDER [--whole-module] [--name FUNCTION=METHOD] [--diff] [--write]
//
// Turns the type switches in a Go package into methods on the types that they switch over.
import cli
import io
import ./edits
import ./folder
import ./golang { Package }
import ./module
import ./naming { ChosenNames }
import ./plan
import ./report
import ./survey as surveys { Survey }
import ./toolchain
import ./trial { Checked }

// Only a package that has passed type checking is saved.
claim before folder.save(_, _, checked) { Package.check(files: checked.files) returned _ }

// The user has been shown the whole report, and what's saved comes from the moves of that report's
// plan.
claim before folder.save(_, _, checked) {
  last Package.rewrite(moves: made) returned files
    and files == checked.files
    and last report.describe(survey, shown) returned summary
    and io.write_stdout(summary) returned _
    and made == shown.moves
    and last Package.survey returned found
    and found == survey
}

// The package that was surveyed is the one that was read from the folder.
claim before folder.save(_, sources, _) {
  last folder.read_sources(_, _) returned found
    and found.on_disk == sources.on_disk
    and last Package.load(files: loaded) returned _
    and loaded == found.files
}

// With --whole-module, Go was given the importers that were read, and the save is told of the same.
claim before folder.save(_, sources, _) {
  last cli.read<Options>(_, _, _, _, _) returned options
    and (sources.module is not none) == options.whole_module
    and last Package.load(surroundings: given) returned _
    and given.module == sources.module
    and if options.whole_module {
      last module.read_around(_) returned around and sources.module == around
    }
}

// It takes --write, and the plan is sound for the other options as the user gave them.
claim before folder.save(_, _, _) {
  last cli.read<Options>(_, _, _, _, _) returned options
    and options.write
    and last naming.read_chosen(arguments) returned names
    and arguments == options.name
    and last report.describe(survey, shown) returned _
    and plan.is_sound(shown, survey, plan.Choices {
      trusts_importers: options.trust_importers,
      only: options.only,
      names,
    })
}

// `go list` only writes to Go's own cache.
claim never uses files except [files.read, io.lock, folder.save, toolchain.go_list]

// Shows which case of each type switch in a Go package handles which type, and which switches can
// become methods. It changes nothing without --write.
data Options {
  package: cli.File,      // the folder that holds the package
  diff: Bool,             // also show the changes that the moves would make
  write: Bool,            // make the moves
  only: List<Text>,       // move only the switches in this function, or in Type.Method
  name: List<Text>,       // choose the name of the method for this function's first switch
  whole_module: Bool,     // check the module's other packages, and take it as the whole program
  trust_importers: Bool,  // promise that other packages pass in only the types in the grid
}

Options is cli.Cli {
  package as "FOLDER", only as "--only FUNCTION", name as "--name FUNCTION=METHOD"
}

data NoSuchSwitch { option: Text, function: Text }

fn expect_switches(survey: Survey, option: Str, functions: [Text]) {
  for function in functions {
    if not survey.has_switch_in(function) { fail NoSuchSwitch { option, function } }
  }
}

// Has Go check and survey the package, which must have a switch for each chosen name.
fn load(path: Path, sources: folder.Sources, names: ChosenNames) -> (Package, Survey) {
  methods = names.map(name => name.method)
  surroundings = toolchain.surroundings(path, sources.files, sources.module, methods)
  package = Package.load(sources.files, surroundings)
  survey = package.survey()
  expect_switches(survey, "--name", names.map(name => name.function))
  (package, survey)
}

// Returns the report, and the package as it would be afterward.
fn propose(
  package: Package,
  survey: Survey,
  options: Options,
  names: ChosenNames,
) -> (Text, Checked) {
  claim if succeeds { Package.check(files: result.1.files) returned _ }

  expect_switches(survey, "--only", options.only)
  choices = plan.Choices { trusts_importers: options.trust_importers, only: options.only, names }
  outcome = trial.settle(package, survey, choices)
  (report.describe(survey, outcome.plan), outcome.checked)
}

fn run(options: Options) {
  claim if not options.write { folder.save never called }

  names = naming.read_chosen(options.name)
  path = options.package.path()
  _lock = io.lock("{path}/", shared: not options.write)
  sources = folder.read_sources(path, options.whole_module)

  // With these options a refusal has to be all that's printed, so the package is loaded first.
  loads_first = options.whole_module or not names.is_empty()
  early = if loads_first { load(path, sources, names) } else { none }
  if sources.is_unfinished() { io.write_stdout(report.unfinished_notice) }
  (package, survey) = early else load(path, sources, names)

  (summary, checked) = propose(package, survey, options, names)
  io.write_stdout(summary)

  changes = edits.between(sources.on_disk, checked.files)
  if options.diff { io.write_stdout(report.patch(changes)) }
  if options.write { folder.save(path, sources, checked) }
  io.write_stdout(report.conclusion(changes, is_written: options.write))
}

fn report_error(message: Str, exit_code: u8) -> u8 {
  io.print_error("transpose: {message}")
  exit_code
}

fn main() -> u8 {
  options = cli.read<Options>("transpose") catch e { return cli.report(e) }
  run(options) catch e {
    message = match e {
      naming.BadName(bad) => bad.message
      golang.Invalid(invalid) => invalid.message
      toolchain.Problem(problem) => problem.message
      folder.Trouble(trouble) => trouble.message()
      NoSuchSwitch(missing) => "{missing.option} names {missing.function}, which has no type switch"
      io.Error(failure) => "{failure.unquoted()}"
    }

    return report_error(message, exit_code: if e is naming.BadName(_) { 2 } else { 1 })
  }

  0
}
