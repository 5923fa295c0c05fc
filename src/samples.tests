// Manuals for the tests.
import random
import ./corpus { Document }

// Names the texts a.md, b.md and so on.
pub fn manuals(texts: [Str]) -> List<Document> {
  List.filled_by(texts.size, at => Document { name: "{Char(u8('a' + at))}.md", text: texts[at] })
}

// Few kinds of block, so that generated manuals repeat each other. An @ stands for a block's first
// value, and a % for its second. The `parts` block costs more than it saves when its values differ,
// and `title` saves something only when they don't.
pub table Kind | pattern: Str {
  warning      | "::: warning\nIsolate the drive.\n\nLock it.\n:::"
  step         | `- Check the brake of the {{model:@}}.`
  short        | "# Go"
  parts        | `- {{part:@}}{{drawing:%}}`
  title        | `# {{model:@}}/{{model:%}}`
  swap         | `- Swap the {{model:@}} for the {{model:%}}.`
}

pub type Value = a | bb | ccc

// `has_returns` is about the line endings inside the block and in the gap before it.
pub data Block { kind: Kind, first: Value, second: Value, is_tight: Bool, has_returns: Bool }

fn Block.ending(self) -> Str {
  if @has_returns { "\r\n" } else { "\n" }
}

pub fn Block.pattern(self) -> Text { @kind.pattern.replace("\n", @ending()) }

pub fn Block.filled(self, pattern: Str) -> Text {
  pattern.replace("@", @first.name).replace("%", @second.name)
}

pub fn Block.text(self) -> Text { @filled(@pattern()) }

pub fn Block.gap(self) -> Text {
  @ending().repeat(if @is_tight { 1 } else { 2 })
}

pub fn written(blocks: [Block]) -> Text {
  var text = ""
  for at, block in blocks {
    text.add(if at == 0 { block.text() } else { block.gap() + block.text() })
  }

  text
}

fn some_value(edit rng: random.Rng) -> Value {
  match rng.below(8) {
    0 | 1 => :bb
    2 => :ccc
    else => :a
  }
}

// Makes manuals the way that years of copying do: mostly from pieces of what's already there, with
// a value changed now and then. Some manuals have CR LF, and a pasted piece may keep its own.
pub fn copied_manuals(seed: u64) -> List<List<Block>> {
  var rng = random.new(seed), made = List<List<Block>>(), history = List<Block>()
  percent_with_returns = [0, 0, 50, 100][rng.below(4)]
  for _ in 0..1 + rng.below(4) {
    start = history.size
    has_returns = rng.below(100) < percent_with_returns
    for _ in 0..rng.below(7) {
      if history.is_empty() or rng.below(2) == 0 {
        kind = Kind.all[rng.below(Kind.all.size)]
        history.push(Block {
          kind,
          first: :a,
          second: :a,
          is_tight: rng.below(6) == 0,
          has_returns,
        })

        continue
      }

      from = rng.below(history.size)
      keeps_endings = rng.below(2) == 0
      for at in from..from + 1 + rng.below(6) {
        var block = Block {
          ..history[at],
          first: some_value(edit rng),
          second: some_value(edit rng),
        }

        if not keeps_endings { block.has_returns = has_returns }
        history.push(block)
      }
    }

    made.push(copy history[start..])
  }

  made
}

pub fn documents_of(made: [List<Block>]) -> List<Document> {
  texts = made.map(blocks => written(blocks))
  manuals(texts.map(text => text[..]))
}

// Says whether a whole block is a heading. One that's inside a box or an item doesn't count.
pub fn is_heading(block: Str) -> Bool { block.trim().starts_with("#") }
