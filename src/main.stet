// passages extract MANUALS OUT [--by-section]
// passages expand LIBRARY OUT
// passages update LIBRARY OUT [--add MANUALS] [--by-section]
import cli
import io
import system
import ./corpus
import ./extraction
import ./folders
import ./likeness { Percent }
import ./near
import ./reports
import ./updating

// Replaces the passages that manuals repeat with references to shared fragments.
type Command =
  | extract(manuals: cli.File, out: cli.File, Options)  // share what the manuals in a folder repeat
  | expand(library: cli.File, out: cli.File)  // turn what extract wrote back into whole manuals
  | update(library: cli.File, out: cli.File, UpdateOptions)  // share more, and keep what's shared

const default_min_saving = 1
const default_similarity = 75

data Options {
  min_saving: Bytes = default_min_saving,    // make a fragment only if it saves this much
  similarity: Percent = default_similarity,  // list blocks that share this much of their words
  by_section: Bool,                          // keep each fragment to one section
}

// cli forces this copy of Options. It takes an option's help from the comment on its field, and
// update's help has to say that only new fragments are meant.
data UpdateOptions {
  add: cli.File?,                            // add the manuals in this folder
  min_saving: Bytes = default_min_saving,    // make a new fragment only if it saves this much
  similarity: Percent = default_similarity,  // list blocks that share this much of their words
  by_section: Bool,                          // keep each new fragment to one section
}

fn UpdateOptions.common(self) -> Options {
  Options { min_saving: @min_saving, similarity: @similarity, by_section: @by_section }
}

type Bytes = Int where it >= 1

Command is cli.Cli

Options is cli.Cli {
  min_saving as "--min-saving BYTES", similarity as "--similarity PERCENT"
}

UpdateOptions is cli.Cli {
  add as "--add MANUALS", min_saving as "--min-saving BYTES", similarity as "--similarity PERCENT"
}

// A problem with the folders that the user named.
type Unusable { message: Text }

// The only change to the disk is a save of one whole folder.
claim never uses files except [files.read, folders.save_documents]
claim never uses folders.save_documents except [extract, expand, update]

fn extract(manuals: Path, out: Path, options: Options) {
  // The files that are saved have passed the check that they expand to the manuals that were read.
  claim before folders.save_documents(_, files) {
    last folders.read_manuals returned found and extraction.expands_to(files, found.documents)
  }

  // The library that they're made from cuts no list item or box of those manuals.
  claim before extraction.checked_files(library, _, _) {
    last folders.read_manuals returned found and extraction.cuts_no_block(library, found.documents)
  }

  claim before extraction.checked_files(library, _, _) {
    last folders.read_manuals returned found
      and if options.by_section { extraction.keeps_to_sections(library, found.documents) }
  }

  claim before folders.save_documents(folder, _) { io.is_within(folder, manuals) returned false }
  claim folders.save_documents.calls.size <= 1

  require_apart(manuals, out)
  contents = folders.read_manuals(manuals)
  require_manuals(contents.documents, contents.skipped)
  var source = corpus.read(contents.documents)
  extracted = extraction.extract(edit source, options.min_saving, options.by_section)
  groups = near.find_groups(source, options.similarity)
  for_editor = [
    reports.extracted_fragments(source, extracted),
    reports.near_matches(source, groups),
  ]
  summary = reports.extract_summary(source, extracted, groups)
  files = extraction.checked_files(extracted.library, for_editor, contents.documents)
  folders.save_documents(out, files)
  Console.print(summary)
}

fn expand(library_folder: Path, out: Path) {
  // However the library has been edited, only finished manuals are saved.
  claim before folders.save_documents(_, manuals) {
    every manual in manuals { corpus.is_finished(manual.text) }
  }

  claim before folders.save_documents(folder, _) {
    io.is_within(folder, library_folder) returned false
  }

  claim folders.save_documents.calls.size <= 1

  require_apart(library_folder, out)
  (library, skipped) = folders.read_library(library_folder)
  require_manuals(library.manuals, skipped)
  manuals = extraction.expand(library)
  folders.save_documents(out, manuals)
  Console.print("Expanded {manuals.size.with_noun("manual", "manuals")}.")
}

fn update(library_folder: Path, out: Path, new_folder: Path?, options: Options) {
  // The files that are saved have passed the check that they expand to the old library's whole
  // manuals, and those that are added.
  claim before with_added(old_manuals, _) {
    last folders.read_library returned (old_library, _)
      and extraction.are_expansions(old_library, old_manuals)
  }

  claim before folders.save_documents(_, files) {
    last with_added returned whole and extraction.expands_to(files, whole)
  }

  // The library that they're made from keeps the old fragments and references, and cuts no block.
  claim before extraction.checked_files(library, _, _) {
    last folders.read_library returned (old_library, _)
      and last with_added returned whole
      and updating.builds_on(old_library, library, whole, updating.old_uses(old_library, whole))
  }

  claim before extraction.checked_files(library, _, _) {
    last folders.read_library returned (old_library, _)
      and last with_added returned whole
      and if options.by_section {
        updating.adds_by_section(old_library.files, library.files, whole)
      }
  }

  claim before folders.save_documents(folder, _) {
    io.is_within(folder, library_folder) returned false
      and if new_folder is some(added) { io.is_within(folder, added) returned false }
  }

  claim folders.save_documents.calls.size <= 1

  require_apart(library_folder, out)
  if new_folder is some(folder) { require_apart(folder, out) }
  (before, skipped) = folders.read_library(library_folder)
  require_manuals(before.manuals, skipped)
  manuals = with_added(extraction.expand(before), new_folder)
  var source = corpus.read(manuals)
  updated = updating.update(before, edit source, options.min_saving, options.by_section)
  groups = near.find_groups(source, options.similarity)
  for_editor = [reports.updated_fragments(source, updated), reports.near_matches(source, groups)]
  summary = reports.update_summary(source, updated, groups)
  files = extraction.checked_files(updated.library, for_editor, manuals)
  folders.save_documents(out, files)
  Console.print(summary)
}

// Returns the old manuals and any that are in the folder, in order of their names.
fn with_added(take manuals: List<corpus.Document>, new_folder: Path?) -> List<corpus.Document> {
  claim if succeeds and new_folder is none { result == old manuals }
  claim if succeeds and new_folder is some(added) {
    last folders.read_manuals(added) returned found
      and is_permutation(result, old manuals + found.documents)
  }

  folder = new_folder else return manuals
  contents = folders.read_manuals(folder)
  require_manuals(contents.documents, contents.skipped)
  names = Set.of(manuals.map(manual => manual.name))
  if contents.documents.first_where(manual => names.has(manual.name)) is some(manual) {
    fail Unusable { message: "the library already has a manual named {manual.name}" }
  }

  manuals.append(contents.documents)
  manuals.sort_by(manual => manual.name[..])
  manuals
}

fn require_apart(input: Path, out: Path) {
  if io.is_within(out, input) {
    fail Unusable { message: "the output has to be outside the folder that's read" }
  }
}

fn require_manuals(manuals: [corpus.Document], skipped: [Text]) {
  if skipped.first() is some(name) {
    warn("skipped {skipped.size.with_noun("file", "files")} without .md or .txt, such as {name}")
  }

  if manuals.is_empty() {
    fail Unusable { message: "found no manuals, which end in .md or .txt" }
  }
}

fn warn(message: Str) { Log.line(log_line(message)) }

fn report(exit_code: u8, message: Str) -> u8 { io.report(exit_code, log_line(message)) }

fn log_line(message: Str) -> LogLine { "passages: {system.unquoted_line(message)}" }

fn run(command: Command) {
  match command {
    :extract(manuals, out, options) => extract(manuals.path(), out.path(), options)
    :expand(library, out) => expand(library.path(), out.path())
    :update(library, out, options) =>
      update(library.path(), out.path(), options.add?.path(), options.common())
  }
}

// cli keeps only the last value of a repeated option. Its `reject_repeats` would refuse every
// option that's repeated, and with a List its help would say that --add can be.
fn repeats_add() -> Bool {
  words = Env.args().map(word => "{word.text()}")
  options = words[..words.find("--") else words.size]
  options.count(word => word.cut('=').0 == "--add") > 1
}

// It's public for the tests, which are in several files.
pub fn main() -> u8 {
  command = cli.read<Command>("passages") catch e { return cli.report(e) }
  if repeats_add() {
    return cli.report(cli.invalid("passages", "--add was given twice"))
  }

  run(command) catch failure {
    return match failure {
      corpus.Invalid(e) => report(1, "{e}")
      io.Error(e) => report(2, e.unquoted())
      Unusable(e) => report(2, e.message)
      folders.WriteFailed(e) => report(3, "couldn't save {e.folder}: {e.reason}")
    }
  }

  0
}
