// --write, with runs that fail, overlap or follow one that was cut short.
import json
import server/scenarios {
  CommandResult, check_concurrent, read_file, run_command, start_command, write_file,
}
import /src/edits { Edit }
import /src/fixtures
import /src/folder
import /src/golang { File }
import /src/main { cut_short, in_folder, printed, refusal, with_files, write_files }
import ./samples { events, imported, program, ranking, sources, two_files, two_switches }

with scenarios

test "--write shows the grid, and then makes the moves" {
  with_files(two_switches, () => {
    first = run_command("ops --write")
    expect first.stdout.starts_with("disruption (kinds.go:3): 2 types, 2 switches\n")
    expect first.stdout.ends_with("\nRewrote kinds.go, ops.go.\n") and first.exit_code == 0
    expect read_file("ops/.transpose-journal") is none
    expect run_command("ops --write") == CommandResult { stdout: "There are no type switches.\n" }
  })
}

test "nothing is written if the grid can't be shown" {
  with_files(two_switches, () => {
    before = sources()
    process = start_command("ops --write")
    process.close_output()
    expect process.wait_for_exit(1m) == 1 and sources() == before
  })
}

table Concurrent | arguments: Str {
  look           | "ops"
  move_late      | "ops --write --only late"
  move_all       | "ops --write"
  move_in_module | "ops --write --whole-module"
}

test "two runs at once act as if one ran after the other" (first: Concurrent, second: Concurrent) {
  set_time_limit(120s)
  with_files(imported, () => check_concurrent(first.arguments, second.arguments))
}

// What the two files hold after a run that nothing disturbs.
fn whole_rewrite() -> (Text?, Text?) {
  write_files(in_folder("model", two_files))
  expect run_command("model --write").exit_code == 0
  sources("model")
}

test "a rewrite that was cut short is finished, unless that would lose an edit" {
  with_files(two_switches, () => {
    after = whole_rewrite()
    journal = cut_short(two_files, "", replaced: "kinds.go")
    write_file("ops/ops.go", "package ops // edited")
    expect run_command("ops --write")
      == refusal(folder.Trouble.edited_since_crash("ops.go").message())
    expect read_file("ops/ops.go") == "package ops // edited"

    write_file("ops/ops.go", two_files[1].source)
    expect run_command("ops").stdout.starts_with("An earlier rewrite was cut short")
    expect run_command("ops --write").stdout.ends_with("Rewrote ops.go.\n") and sources() == after

    // A journal isn't taken on trust, and one whose edits have all been undone is ignored.
    write_file("ops/ops.go", two_files[1].source)
    broken = [Edit { ..journal[0], before: "package ops; var n = m" }, journal[1]]
    write_file("ops/.transpose-journal", json.encode(broken))
    refused = run_command("ops --write")
    expect refused.exit_code == 1 and refused.stderr == "transpose: kinds.go:1:22: undefined: m\n"
    expect sources() == (after.0, two_files[1].source)
    write_file("ops/kinds.go", two_files[0].source)
    expect run_command("ops --write").exit_code == 0 and sources() == after

    write_file("ops/.transpose-journal", "[")
    expect run_command("ops") == refusal(folder.Trouble.damaged_journal.message())
  })
}

test "a type that's added after a rewrite was cut short keeps its own case" {
  with_files(two_switches, () => {
    _ = cut_short(two_files, "", replaced: "kinds.go")
    write_file("ops/storm.go", "package ops\n\ntype storm struct\{ delay }\n")
    expect run_command("ops --write").exit_code == 0
    expect read_file("ops/storm.go") is some(storm) and storm.contains("func (storm) late() \{}")
  })
}

test "a run reports and writes the same as if the one that was cut short had never begun" {
  set_time_limit(120s)
  first = each("", " --only late")
  second = each("", " --only away")
  replaced = each("kinds.go", "ops.go")
  added =
    fixtures.file("new.go", each("", `type storm struct{ delay }`, `var d disruption = &delay{}`))
  with_files(two_switches, () => {
    _ = cut_short(two_files, first, replaced)
    write_file("ops/new.go", added.source)
    files = two_files + [added]
    write_files(in_folder("model", files))

    expected = run_command("model --write{second}").stdout.cut_text("\nRewrote").0
    actual = run_command("ops --write{second}")
    expect actual.exit_code == 0 and actual.stdout.contains(expected)
    for file in files {
      expect read_file("ops/{file.name}") == read_file("model/{file.name}")
    }

    expect read_file("ops/.transpose-journal") is none
  })
}

fn ranking_files() -> List<Text?> {
  ["ev.go", "main.go", "new.go", ".transpose-journal"].map(name => read_file("ops/{name}"))
}

test "a rewrite that was cut short is mentioned before a refusal, and finished after the mending" {
  with_files(program(ranking), () => {
    old_files = [File { name: "ev.go", source: events }, File { name: "main.go", source: ranking }]
    _ = cut_short(old_files, "", replaced: "ev.go")
    write_file("ops/new.go", "package main\n\nvar n = m\n")
    before = ranking_files()
    expect run_command("ops --write") == CommandResult {
      exit_code: 1,
      stdout: "An earlier rewrite was cut short, so this starts from the text that it found.\n\n",
      stderr: "transpose: new.go:3:9: undefined: m\n",
    }

    expect ranking_files() == before

    write_file("ops/new.go", "package main\n")
    expect printed("ops --write") == `
      An earlier rewrite was cut short, so this starts from the text that it found.

      Event (ev.go:3): 2 types, 1 switch

                          Delay   Cancel  nil
        rank (main.go:4)  case 1  -       -

        rank (main.go:4) moves to the method rank

      Rewrote main.go.
      `
    expect read_file("ops/.transpose-journal") is none
  })
}

test "a rewrite that was cut short can be finished with --whole-module" {
  with_files(imported, () => {
    after = whole_rewrite()
    _ = cut_short(two_files, each("", " --whole-module"), replaced: each("kinds.go", "ops.go"))
    finished = run_command("ops --whole-module --write")
    expect finished.exit_code == 0
      and finished.stdout.starts_with("An earlier rewrite was cut short")
    expect sources() == after
    expect read_file("ops/.transpose-journal") is none
  })
}

test "a rewrite that was cut short can be finished under another name" {
  with_files(two_switches, () => {
    _ = cut_short(two_files, " --name late=Late", replaced: each("kinds.go", "ops.go"))
    expect run_command("ops --write --name early=Early")
      == refusal("--name names early, which has no type switch")

    method = each("Late", "Tardy")
    finished = printed("ops --write --name late={method}")
    expect finished.starts_with("An earlier rewrite was cut short")
      and finished.contains("moves to the method {method}\n")
    expect read_file("ops/ops.go") is some(code) and code.contains("d.{method}()")
  })
}

// No disk replaces two files at once, so a kill can leave one old and one new until the next run.
test "whatever fails, no file is torn, and running it again gives the whole rewrite" {
  set_time_limit(120s)
  with_files(two_switches, () => {
    before = sources()
    after = whole_rewrite()

    first = simulate(() => run_command("ops --write"))
    left = sources()
    expect (left.0 == before.0 or left.0 == after.0) and (left.1 == before.1 or left.1 == after.1)
    if first.exit_code == 0 { expect left == after }

    expect run_command("ops --write").exit_code == 0
    expect sources() == after and read_file("ops/.transpose-journal") is none
  })
}

test "whatever fails in a second run with other options, a third gives the whole rewrite" {
  set_time_limit(120s)
  with_files(two_switches, () => {
    after = whole_rewrite()
    _ = cut_short(two_files, " --only late", replaced: "kinds.go")
    _ = simulate(() => run_command("ops --write"))
    expect run_command("ops --write").exit_code == 0
    expect sources() == after
  })
}
