// Reads manuals from folders, and saves new folders. No other module touches files.
import file_trees
import io
import system
import ./corpus { Document }
import ./layout { Library, fragments_folder, is_hidden, manuals_folder }

// `skipped` names the files that aren't manuals.
pub data Contents { documents: List<Document>, skipped: List<Text> }

// Reads the .md and .txt files at any depth, in order of their names. Hidden ones are ignored.
pub fn read_manuals(path: Path) -> Contents { read_documents(io.Folder.open_to_read(path)) }

fn read_documents(folder: io.Folder) -> Contents {
  var documents = List<Document>(), skipped = List<Text>()
  for entry in folder.walk(enter: below => not is_hidden(below)) {
    if is_hidden(entry.name) or entry.stat.kind is :folder { continue }
    if layout.is_document(entry.name) {
      documents.push(Document { name: entry.name, text: folder.read_text(entry.name) })
    } else {
      skipped.push(entry.name)
    }
  }

  Contents { documents, skipped }
}

// Returns the library, and the names of the files among its manuals that were skipped.
pub fn read_library(path: Path) -> (Library, List<Text>) {
  folder = io.Folder.open_to_read(path)
  Contents { documents, skipped } = read_below(folder, manuals_folder)
  var files = documents

  // Version control drops an empty folder, so a library with no fragments may lack theirs.
  if folder.exists(fragments_folder) {
    files.append(read_below(folder, fragments_folder).documents)
  }

  (layout.library_in(files), skipped)
}

// Reads a subfolder, and names its documents by their paths from `folder`.
fn read_below(folder: io.Folder, subfolder: Str) -> Contents {
  var contents = read_documents(folder.subfolder(subfolder))
  for edit document in contents.documents { document.name = "{subfolder}/{document.name}" }
  contents
}

pub data WriteFailed { folder: Text, reason: Text }

// Creates the folder whole or not at all. It fails if there's anything but an empty folder there.
pub fn save_documents(path: Path, documents: [Document]) {
  // The names are those of the user's own files, so the limits for a stranger's archive are lifted.
  options = system.TreeOptions {
    max_total_bytes: Size.largest(),
    max_entries: Size.largest(),
    max_depth: Size.largest(),
    allow_control_chars: true,
    mode: 0o666,
    allow_empty_target: true,
  }

  file_trees.save_tree_with(path, options, (edit tree) => {
    for document in documents {
      tree.add_file(document.name, fill: add => add(document.text))
    }
  }) catch e {
    fail WriteFailed { folder: path.text(), reason: "{e}" }
  }
}
