// Says which files are manuals, and which files hold a library. It touches none of them, so that
// extract can check its files by the same code that expand reads them with.
import ./corpus { Document }

// Manuals that have references, and the text of each fragment's file by the fragment's name.
pub data Library { manuals: List<Document>, files: Map<Text, Text> }

pub const manuals_folder = "manuals"
pub const fragments_folder = "fragments"
const fragment_extension = ".md"

pub fn is_hidden(name: Str) -> Bool { name.split('/').any(part => part.starts_with(".")) }

pub fn is_document(name: Str) -> Bool {
  not is_hidden(name) and [".md", ".txt"].any(extension => name.lower_ascii().ends_with(extension))
}

// The files are named by their paths in the library's folder.
pub fn files_of(take library: Library) -> List<Document> {
  var files = List<Document>()
  for manual in take library.manuals {
    files.push(Document { name: "{manuals_folder}/{manual.name}", text: manual.text })
  }

  for name, text in library.files {
    files.push(Document { name: "{fragments_folder}/{name}{fragment_extension}", text })
  }

  files
}

// Files that are neither manuals nor fragments, such as the reports, are left out.
pub fn library_in(take files: List<Document>) -> Library {
  var library = Library { manuals: [], files: Map() }
  for file in take files {
    (folder, some(name)) = file.name.cut('/') else continue
    if not is_document(name) { continue }
    if folder == manuals_folder {
      library.manuals.push(Document { name, text: file.text })
    } else if folder == fragments_folder and name.strip_suffix(fragment_extension) is some(stem) {
      library.files[stem] = file.text
    }
  }

  library
}
