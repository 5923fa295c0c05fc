// What the tests of the commands share. They all run the real main on a simulated machine.
import server/scenarios { CommandResult }
import ./main

// A file's path and its text.
pub type File = (Text, Text)

// Runs the scene on a machine that has the tool and these files.
pub fn with_files(files: [File], scene: fn()) {
  scenarios.run(
    main.main,
    autostart: false,
    scene,
    files: files.map(file => (file.0[..], file.1.bytes)),
  )
}

// Returns the result of a run that prints this summary. Only an update says what's `added`.
pub fn summary(
  manuals: Int,
  size: Str,
  fragments: Str = "0, with 0 references",
  near_matches: Str = "0 groups",
  added: Str? = none,
  widened: Str = "0 fragments",
) -> CommandResult {
  var stdout = """
    Manuals:       {manuals}
    Fragments:     {fragments}
    Size:          {size}
    Near matches:  {near_matches}

    """
  if added is some(counts) {
    stdout.add("Added:         {counts}\nWidened:       {widened}\n")
  }

  CommandResult { stdout }
}

pub fn refused(exit_code: u8, message: Str) -> CommandResult {
  CommandResult { exit_code, stderr: "passages: {message}\n" }
}

pub const small = """
  # EX-200

  ::: warning
  Isolate the \{\{model:EX-200}} before you open its brake.
  :::

  1. Check that the gap is \{\{gap:0.3 mm}}.
  2. Record the result in the log book of the lift.

  """

pub const large = small.replace("EX-200", "EX-900").replace("the result", "the gap")

pub const two_manuals: List<File> = [
  ("in/ex-200.md", small),
  ("in/heavy/EX 900.TXT", large),
  ("in/.git/notes.md", ":::"),
]

pub const cool = "Wait for the brake to cool before you touch the drum or the linings.\n"

pub const notice = "Post a notice at every landing, so that nobody calls the car while you work.\n"

pub const warning = """
  ::: warning
  Isolate the \{\{model}} and lock the main switch before you touch its brake.
  :::

  """

pub fn warning_for(model: Str) -> Text { warning.replace("model", "model:{model}") }
