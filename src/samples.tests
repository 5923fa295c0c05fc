// Manuals for the tests.
import random
import ./corpus { Document }

// Names the texts a.md, b.md and so on.
pub fn manuals(texts: [Str]) -> List<Document> {
  List.filled_by(texts.size, at => Document { name: "{Char(u8('a' + at))}.md", text: texts[at] })
}

// Few kinds of block, so that generated manuals repeat each other. An @ stands for a value. The
// `parts` block costs more than it saves when its values differ.
pub table Kind | pattern: Str {
  warning      | "::: warning\nIsolate the drive.\n\nLock it.\n:::"
  step         | `- Check the brake of the {{model:@}}.`
  short        | "# Go"
  parts        | `- {{part:@}}{{drawing:@}}`
}

pub type Value = a | bb

pub data Block { kind: Kind, value: Value, is_tight: Bool }

pub fn Block.text(self) -> Text { @kind.pattern.replace("@", @value.name) }

pub fn Block.gap(self) -> Str {
  if @is_tight { "\n" } else { "\n\n" }
}

pub fn written(blocks: [Block]) -> Text {
  var text = ""
  for at, block in blocks {
    text.add(if at == 0 { block.text() } else { block.gap() + block.text() })
  }

  text
}

// Makes manuals the way that years of copying do: mostly from pieces of what's already there, with
// a value changed now and then.
pub fn copied_manuals(seed: u64) -> List<List<Block>> {
  var rng = random.new(seed), made = List<List<Block>>(), history = List<Block>()
  for _ in 0..1 + rng.below(4) {
    first = history.size
    for _ in 0..rng.below(7) {
      if history.is_empty() or rng.below(2) == 0 {
        kind = Kind.all[rng.below(Kind.all.size)]
        history.push(Block { kind, value: :a, is_tight: rng.below(6) == 0 })
        continue
      }

      from = rng.below(history.size)
      for at in from..from + 1 + rng.below(6) {
        history.push(Block { ..history[at], value: if rng.below(4) == 0 { :bb } else { :a } })
      }
    }

    made.push(copy history[first..])
  }

  made
}

pub fn documents_of(made: [List<Block>]) -> List<Document> {
  texts = made.map(blocks => written(blocks))
  manuals(texts.map(text => text[..]))
}
