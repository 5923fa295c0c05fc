// Reads manuals from folders, and saves new folders. No other module touches files.
import file_trees
import io
import system
import ./corpus { Document }
import ./extraction { Library }

const manuals_folder = "manuals"
const fragments_folder = "fragments"
const fragment_extension = ".md"

// `skipped` names the files that aren't manuals.
pub data Contents { documents: List<Document>, skipped: List<Text> }

// Reads the .md and .txt files at any depth, in order of their names. Hidden ones are ignored.
pub fn read_manuals(path: Path) -> Contents { read_documents(io.Folder.open_to_read(path)) }

fn read_documents(folder: io.Folder) -> Contents {
  var documents = List<Document>(), skipped = List<Text>()
  for entry in folder.walk(enter: below => not is_hidden(below)) {
    if is_hidden(entry.name) or entry.stat.kind is :folder { continue }
    if [".md", ".txt"].any(extension => entry.name.lower_ascii().ends_with(extension)) {
      documents.push(Document { name: entry.name, text: folder.read_text(entry.name) })
    } else {
      skipped.push(entry.name)
    }
  }

  Contents { documents, skipped }
}

fn is_hidden(name: Str) -> Bool { name.split('/').any(part => part.starts_with(".")) }

// Returns the library, and the names of the files among its manuals that were skipped.
pub fn read_library(path: Path) -> (Library, List<Text>) {
  folder = io.Folder.open_to_read(path)
  contents = read_documents(folder.subfolder(manuals_folder))
  var files = Map<Text, Text>()

  // Version control drops an empty folder, so a library with no fragments may lack theirs.
  if folder.exists(fragments_folder) {
    for file in read_documents(folder.subfolder(fragments_folder)).documents {
      if file.name.strip_suffix(fragment_extension) is some(name) { files[name] = file.text }
    }
  }

  (Library { manuals: contents.documents, files }, contents.skipped)
}

pub fn save_library(path: Path, library: Library, reports: [Document]) {
  var files = library.manuals.map(manual => {
    Document { name: "{manuals_folder}/{manual.name}", text: manual.text }
  })

  for name, text in library.files {
    files.push(Document { name: "{fragments_folder}/{name}{fragment_extension}", text })
  }

  files.extend(reports)
  save_documents(path, files)
}

// Creates the folder whole or not at all. It fails if there's anything but an empty folder there.
pub fn save_documents(path: Path, documents: [Document]) {
  options = system.TreeOptions {
    max_total_bytes: Size.largest(),
    max_entries: Size.largest(),
    mode: 0o666,
    allow_empty_target: true,
  }

  file_trees.save_tree_with(path, options, (edit tree) => {
    for document in documents {
      tree.add_file(document.name, fill: add => add(document.text))
    }
  })
}
