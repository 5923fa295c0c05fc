// Lays the blocks of all the manuals end to end, and numbers what has to be compared. A block's
// position is its index in that list.
import ./keywords
import ./marks
import ./markup
import ./parameters

pub data Document { name: Text, text: Text }

// What a block says apart from its values: its text, with {{model}} for {{model:EX-200}}. Two
// blocks match only if they have the same wording. `positions` lists the blocks that have this one.
pub data Wording { text: Text, positions: List<Size> }

// A marked value. Its text includes its name and braces.
pub data Value { name: Text, text: Text }

// The line ending and blank lines between two blocks. Equal texts have equal ids.
pub data Gap { size: Size, id: Size }

// `gap` comes before the block. It's none if no run may cross it, as before the first block of a
// manual. `wording_size` is the number of bytes outside the marked values. `wording` and `values`
// are indexes into the corpus.
pub data Entry {
  manual: Size,
  block: markup.Block,
  gap: Gap?,
  wording: Size,
  wording_size: Int,
  values: List<Size>,
}

// Each wording and each value is listed once, however many blocks have it.
pub type Corpus {
  pub readonly manuals: [Document],
  pub readonly entries: List<Entry>,
  pub readonly wordings: List<Wording>,
  pub readonly values: List<Value>,
}
  claim are_blocks_of(@manuals, @entries)
  claim hide_no_section(@manuals, @entries)
  claim lists_positions(@wordings, @entries)
  claim every value in @values { not value.text.has('\n') }

// Each entry is a whole block of its manual, and a gap never leads from one manual to the next.
spec fn are_blocks_of(manuals: [Document], entries: [Entry]) -> Bool {
  every at, entry in entries {
    entry.manual < manuals.size
      and markup.is_whole(manuals[entry.manual].text, entry.block)
      and (entry.gap is none or (at > 0 and entries[at - 1].manual == entry.manual))
  }
}

// A run of blocks can only go into another section by going into a heading block.
spec fn hide_no_section(manuals: [Document], entries: [Entry]) -> Bool {
  every at, entry in entries {
    entry.manual < manuals.size
      and markup.starts_no_section(
        manuals[entry.manual].text,
        entry.block.start + 1,
        entry.block.end,
      )
      and (entry.gap is none
        or (at > 0
          and markup.goes_on(manuals[entry.manual].text, entries[at - 1].block, entry.block)))
  }
}

spec fn lists_positions(wordings: [Wording], entries: [Entry]) -> Bool {
  every id, wording in wordings {
    every at in wording.positions { at < entries.size and entries[at].wording == id }
  }
}

// Says whether a manual is fit for a reader: no reference, no parameter and nothing left open.
pub spec fn is_finished(text: [u8]) -> Bool {
  keywords.has_no_keyword(text)
    and marks.has_no_parameter(text)
    and markup.leaves_nothing_open(text)
}

// A manual that can't be read.
pub data Invalid { manual: Text, line: Int, message: Text }

pub Invalid is Shown {
  fn text(self) -> Text { "{@manual}:{@line}: {@message}" }
}

pub fn read(manuals: [Document]) -> Corpus {
  claim if succeeds { result.manuals == manuals }
  claim if succeeds {
    every manual in manuals { keywords.has_no_keyword(manual.text) }
  }

  var entries = List<Entry>(), wordings = List<Wording>(), values = List<Value>()
  var wording_ids = Map<Text, Size>(), value_ids = Map<Text, Size>(), gap_ids = Map<Text, Size>()
  for index, manual in manuals {
    invariant are_blocks_of(manuals, entries) and lists_positions(wordings, entries)
    invariant hide_no_section(manuals, entries)

    var previous_end: Size? = none
    blocks = blocks_of(manual)
    for at, block in blocks {
      invariant hide_no_section(manuals, entries)
      invariant previous_end is none
        or (at > 0
          and entries.last() is some(last)
          and last.manual == index
          and last.block == blocks[at - 1])

      text = manual.text[block.start..block.end]
      found = values_in(manual, block.start, block.end)
      wording_text = marks.replace(text, found, (_, mark) => marks.parameter(mark.label))
      wording = id_of(edit wording_ids, wording_text)
      if wording == wordings.size { wordings.push(Wording { text: wording_text, positions: [] }) }
      wordings[wording].positions.push(entries.size)

      var ids = List<Size>()
      for mark in found {
        value = text[mark.start..mark.end]
        id = id_of(edit value_ids, value)
        if id == values.size { values.push(Value { name: mark.label, text: value }) }
        ids.push(id)
      }

      gap = previous_end.map(end => Gap {
        size: block.start - end,
        id: id_of(edit gap_ids, manual.text[end..block.start]),
      })

      wording_size = text.size - found.sum(mark => mark.end - mark.start)
      entries.push(Entry { manual: index, block, gap, wording, wording_size, values: ids })
      previous_end = block.end
    }
  }

  Corpus { manuals, entries, wordings, values }
}

fn id_of(edit ids: Map<Text, Size>, text: Str) -> Size {
  next = ids.size
  ids.get_or_insert(text, next)
}

// Fails if `read` would refuse this manual.
pub fn check(manual: Document) {
  claim if succeeds { is_finished(manual.text) }

  refuse_references(manual)
  check_nesting(manual)
  _ = values_in(manual, 0, manual.text.size)
}

pub fn check_nesting(manual: Document) {
  claim if succeeds { markup.leaves_nothing_open(manual.text) }

  markup.check(manual.text) catch e { fail badly_nested(manual, e) }
}

fn blocks_of(manual: Document) -> List<markup.Block> {
  claim if succeeds {
    every block in result { markup.is_whole(manual.text, block) }
  }

  claim if succeeds { markup.shows_sections(manual.text, result) }

  refuse_references(manual)
  markup.parse(manual.text) catch e { fail badly_nested(manual, e) }
}

// A reference that was already there couldn't be told from a new one.
fn refuse_references(manual: Document) {
  claim succeeds == keywords.has_no_keyword(manual.text)

  (at, kind) = keywords.find(manual.text) else return
  fail invalid_at(manual, at, kind.message)
}

// A parameter is refused too, since a fragment that held it would fill it in.
fn values_in(manual: Document, start: Size, end: Size) -> List<marks.Mark> {
  claim if succeeds {
    every mark in result { marks.is_mark(manual.text[start..end], mark) }
  }

  claim if succeeds { marks.has_no_parameter(manual.text[start..end]) }

  found = marks.find_all(manual.text[start..end]) catch e {
    fail invalid_at(manual, start + e.at, "a marked value isn't closed by }}")
  }

  if found.first_where(mark => mark.kind is :parameter) is some(mark) {
    fail invalid_at(manual, start + mark.start, "{marks.parameter(mark.label)} has no value")
  }

  found
}

fn badly_nested(manual: Document, mistake: markup.Invalid) -> Invalid {
  Invalid { manual: manual.name, line: mistake.line, message: mistake.problem.message }
}

fn invalid_at(manual: Document, offset: Size, message: Str) -> Invalid {
  Invalid { manual: manual.name, line: manual.text[..offset].count("\n") + 1, message }
}

// The `length` blocks from the position `start` on.
pub data Run { start: Size, length: Size }

// A run of `length` blocks, with a copy at each of the positions in `starts`, which are in order.
pub data Passage { starts: List<Size>, length: Size }

// Says whether these blocks follow each other in one manual.
pub spec fn Corpus.is_run(self, start: Int, length: Int) -> Bool {
  0 <= start < start + length <= @entries.size
    and every at in start + 1..start + length { @entries[at].gap is not none }
}

pub spec fn Corpus.has_copies(self, passage: Passage) -> Bool {
  passage.starts.size >= 2 and every start in passage.starts { @is_run(start, passage.length) }
}

// Stops any run from going on into this block from the one above it.
pub fn Corpus.part_above(edit self, position: Size) {
  claim @manuals == old @manuals
  claim @entries
    == (old @entries).with_item_at(position, Entry { ..old @entries[position], gap: none })

  @entries[position].gap = none
}

// Returns where a run of blocks starts and ends in its manual's text.
pub fn Corpus.span(self, start: Size, length: Size) -> (Size, Size) {
  claim if @is_run(start, length) {
    markup.is_whole_span(@manuals[@entries[start].manual].text, result.0, result.1)
  }

  prove if @is_run(start, length) {
    every at in start..start + length { @entries[at].manual == @entries[start].manual }
  }

  (@entries[start].block.start, @entries[start + length - 1].block.end)
}

pub fn Corpus.text_of(self, start: Size, length: Size) -> Str {
  (from, to) = @span(start, length)
  @manuals[@entries[start].manual].text[from..to]
}

// Returns what's between this block and the one above it, which has to be in the same manual.
pub fn Corpus.gap_above(self, position: Size) -> Str {
  entry = @entries[position]
  @manuals[entry.manual].text[@entries[position - 1].block.end..entry.block.start]
}

pub fn Corpus.has_values(self, wording: Size) -> Bool {
  not @entries[@wordings[wording].positions[0]].values.is_empty()
}

// Returns the copies of a wording as a reader sees them, with 45 Nm for {{torque:45 Nm}}. Copies
// that have the same values count once.
pub fn Corpus.readings(self, wording: Size) -> List<Text> {
  var seen = Set<List<Size>>()
  @wordings[wording].positions.filter(at => seen.add(@entries[at].values)).map(at => {
    text = @text_of(at, 1)
    marks.replace(text, marks.find_in_checked(text), (_, mark) => marks.text_of(text, mark))
  })
}

// Returns, for each marked value of a passage, the ids of what its copies have there.
pub fn Corpus.columns(self, passage: Passage) -> List<parameters.Column> {
  var columns = List<parameters.Column>()
  for offset in 0..passage.length {
    for place in 0..@entries[passage.starts[0] + offset].values.size {
      columns.push(passage.starts.map(start => @entries[start + offset].values[place]))
    }
  }

  columns
}
