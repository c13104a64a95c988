// Reads and writes the folder that holds a Go package.
//
// Several files can't be replaced in one step. So all the edits are first saved in a journal, which
// is removed once they've been made. A run that finds them half made takes those files as they were
// before, and makes a plan of its own, since the rest of the package may have changed.
import file_changes
import file_details
import io
import json
import ./edits { Edit }
import ./golang { File, Module }
import ./module
import ./trial { Checked }
import ./go_files

const journal_name = ".transpose-journal"

pub type Sources {
  pub readonly on_disk: List<File>,
  pub readonly files: List<File>,  // the same, with any unfinished rewrite undone
  pub readonly module: Module?,    // the rest of the module, if that's to be checked
}

pub fn Sources.is_unfinished(self) -> Bool { @files != @on_disk }

pub type Trouble =
  | changed(Text)
  | read_only(Text)
  | cut_short(Text)
  | edited_since_crash(Text)
  | damaged_journal

pub fn Trouble.message(self) -> Text {
  match self {
    :changed(name) => "{name} was changed by someone else meanwhile"
    :read_only(name) => "{name} is read-only or a link, so nothing was written"
    :edited_since_crash(name) => "a rewrite was cut short, and {name} has been edited since; mend the package, and remove {journal_name}"
    :cut_short(cause) => "{cause}; the rewrite is unfinished, so run it again"
    :damaged_journal => "{journal_name} is damaged; see that the package builds, and remove it"
  }
}

// The journal may have several edits for a file, in the order that they were to be made.
fn undone(take files: List<File>, journal: [Edit]) -> List<File> {
  var first_texts = Map<Text, Text>(), last_texts = Map<Text, Text>()
  for change in reverse journal { first_texts[change.name] = change.before }
  for change in journal { last_texts[change.name] = change.after }

  // If none of the edits is there, the rewrite never began or the user has undone it.
  has_begun = journal.any(
    change => first_texts.get(change.name) != change.after
      and files.has(File { name: change.name, source: change.after })
  )
  has_ended = last_texts.all((name, source) => files.has(File { name, source }))
  if has_ended or not has_begun { return files }

  for name, first_text in first_texts {
    edit file = files.first_where(each_file => each_file.name == name)
      else fail Trouble.edited_since_crash(name)
    is_ours = journal.any(change => change.name == name and change.after == file.source)
    if file.source != first_text and not is_ours { fail Trouble.edited_since_crash(name) }
    file.source = first_text
  }

  files
}

pub fn read_sources(folder: Path, whole_module: Bool) -> Sources {
  claim if succeeds { (result.module is not none) == whole_module }
  claim if succeeds and whole_module {
    last module.read_around(_) returned around and result.module == around
  }

  on_disk = go_files.read_files(folder)
  around: Module? = if whole_module { module.read_around(folder) } else { none }
  saved = io.read("{folder}/{journal_name}") catch io.Error { reason: :missing, .. } {
    return Sources { files: on_disk, on_disk, module: around }
  }

  journal = json.decode<List<Edit>>(saved) catch _ { fail Trouble.damaged_journal }
  Sources { files: undone(on_disk, journal), on_disk, module: around }
}

fn replace_file(folder: Path, change: Edit) {
  claim before file_changes.Snapshot.replace_if_unchanged(seen, _, data) {
    seen.bytes is some(bytes) and bytes == change.before.bytes and data == change.after.bytes
  }

  claim if succeeds { file_changes.Snapshot.replace_if_unchanged returned _ }
  claim never uses files except [files.read, file_changes.Snapshot.replace_if_unchanged]

  path: Path = "{folder}/{change.name}"
  seen = file_changes.snapshot(path)
  if not (seen.bytes is some(bytes) and bytes == change.before.bytes) {
    fail Trouble.changed(change.name)
  }

  seen.replace_if_unchanged(path, change.after)
}

// Fails if what was checked is out of date, or if the rewrite would be sure to stop halfway.
fn check_ready(folder: Path, sources: Sources, changes: [Edit]) {
  claim if succeeds and sources.module is some(before) {
    last module.read_around(_) returned now and now == before
  }

  if sources.module is some(before) and module.read_around(folder) != before {
    fail Trouble.changed("the module")
  }

  if go_files.read_files(folder) != sources.on_disk { fail Trouble.changed("the package") }
  for change in changes {
    details = file_details.metadata("{folder}/{change.name}", follow: false)
      else fail Trouble.changed(change.name)
    if details.kind is not :file or (details.mode & 0o222) == 0 {
      fail Trouble.read_only(change.name)
    }
  }
}

// Makes the folder hold the checked package.
pub fn save(folder: Path, sources: Sources, checked: Checked) {
  claim before replace_file(_, change) {
    any file in checked.files { file.name == change.name and file.source == change.after }
  }

  // A file is only replaced if it still has the text that was read, so nobody's edit is lost.
  claim before replace_file(_, change) {
    any file in sources.on_disk { file.name == change.name and file.source == change.before }
  }

  // Nor is anything written until the importers have been seen to be the ones that were checked.
  claim before write_journal(_, _) {
    if sources.module is some(before) { last module.read_around(_) returned now and now == before }
  }

  // So that a rewrite can be undone, all of it is in the journal before the first file is replaced,
  // along with what an earlier one left. The journal stays until the last file has been replaced.
  claim before replace_file(_, _) {
    last write_journal(_, journal) returned _
      and journal
        == edits.between(sources.files, sources.on_disk)
          + edits.between(sources.on_disk, checked.files)
  }

  claim before remove_journal(_) {
    every change in edits.between(sources.on_disk, checked.files) {
      replace_file(_, change) returned _
    }
  }

  claim if succeeds { remove_journal returned _ }
  claim never uses files except [files.read, replace_file, write_journal, remove_journal]

  changes = edits.between(sources.on_disk, checked.files)
  if not changes.is_empty() {
    check_ready(folder, sources, changes)
    write_journal(folder, edits.between(sources.files, sources.on_disk) + changes)
  }

  for change in changes {
    replace_file(folder, change) catch io.Error(e) { fail Trouble.cut_short("{e.unquoted()}") }
  }

  remove_journal(folder)
}

// It syncs first, so that a power cut can't bring back a text that only an older journal had.
fn write_journal(folder: Path, changes: [Edit]) {
  claim if succeeds { io.save returned _ }
  claim before io.save(_, saved, durable) { durable and saved == json.encode(changes).bytes }

  io.sync(folder)
  io.save("{folder}/{journal_name}", json.encode(changes))
}

// An earlier run may have stopped before it synced its last change, so this syncs even if there's
// no journal. Otherwise a power cut could undo an edit that the journal no longer has, or bring it
// back.
fn remove_journal(folder: Path) {
  io.sync(folder)
  io.remove("{folder}/{journal_name}")
}
