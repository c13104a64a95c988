// Runs the real main, and the real Go code, on a simulated machine. The tests that do so are in
// scenes/, with a file for each feature.
import exec
import json
import server/scenarios { CommandResult, read_file, run_command, write_file }
import ./edits { Edit }
import ./golang { File }

with scenarios

// Each file has a path and a text. A later one replaces an earlier one at the same path.
pub type Files = List<(Text, Text)>

pub fn with_files(files: Files, scene: fn()) {
  scenarios.run(main, autostart: false, () => {
    write_files(files)
    scene()
  })
}

pub fn write_files(files: Files) {
  for (path, text) in files { write_file(path, text) }
}

pub fn in_folder(folder: Str, files: [File]) -> Files {
  files.map(file => ("{folder}/{file.name}", file.source))
}

pub const go_mod: Files = [("go.mod", "module air\n\ngo 1.22\n")]

pub fn printed(arguments: Str) -> Text {
  ran = run_command(arguments)
  expect ran.exit_code == 0 and ran.stderr == "" and ran.stdout.ends_with("\n")
  ran.stdout.trim_suffix("\n")
}

pub fn refusal(message: Str) -> CommandResult {
  CommandResult { exit_code: 1, stderr: "transpose: {message}\n" }
}

pub fn make_go_list_fail() {
  failure = exec.Script { code: 1, steps: [:stderr("package crew is not in std\n")] }
  Exec.register("go", failure, ["list"])
  Exec.register("go", exec.Script {}, ["env"])
}

// Leaves ops as a run would that was killed when it had replaced just one of these files. Returns
// the journal.
pub fn cut_short(old_files: [File], options: Str, replaced: Str) -> List<Edit> {
  expect run_command("ops --write{options}").exit_code == 0
  journal = old_files.map(file => Edit {
    name: file.name,
    before: file.source,
    after: read_file("ops/{file.name}") else panic("it was just written"),
  })

  write_file("ops/.transpose-journal", json.encode(journal))
  write_files(in_folder("ops", old_files.filter(file => file.name != replaced)))
  journal
}
