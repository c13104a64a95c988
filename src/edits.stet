// The differences between two versions of a package.
import json { Json }
import ./golang { File }

pub data Edit { name: Text, before: Text, after: Text }

pub Edit is Json { is_saved = true }

// A rewrite never adds or removes a file, so the two versions list the same names.
pub fn between(before: [File], after: [File]) -> List<Edit> {
  require before.size == after.size
  require every at in 0..before.size { before[at].name == after[at].name }
  claim every change in result {
    any file in after { file.name == change.name and file.source == change.after }
  }

  claim every change in result {
    any file in before { file.name == change.name and file.source == change.before }
  }

  // No file's new text is left out.
  claim every at, file in after {
    file.source == before[at].source
      or any change in result { change.name == file.name and change.after == file.source }
  }

  var changes = List<Edit>()
  for at, file in after {
    if file.source != before[at].source {
      changes.push(Edit { name: file.name, before: before[at].source, after: file.source })
    }
  }

  changes
}
