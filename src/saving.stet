// Counts the bytes that sharing a passage would save: those of its copies, less those of the
// fragment and the references.
//
// The count leaves out the bytes that depend on how things get numbered or on what comes first or
// last: the "#2" of a label after its first use, the fifth digit of a fragment's name, and its
// file's byte-order mark or CR. With those, a passage could save more by starting later in a way
// that `always_gains` can't foresee.
import ./corpus { Corpus, Passage }
import ./fragments
import ./parameters
import ./rewrite

const reference_size = fragments.reference_prefix.size + rewrite.name_digits
const braces_size = 4

// The saving of the passage that was last measured. A search lengthens a passage by a block at a
// time, and this spares it counting the earlier blocks again.
pub type Meter {
  starts: List<Size> = [],
  length: Size = 0,
  saving: Int = 0,
  passed: Set<parameters.Column> = Set(),
  labels: fragments.Labels = fragments.Labels {},
}

pub fn Meter.new() -> Meter { Meter {} }

pub fn Meter.measure(edit self, source: Corpus, starts: [Size], length: Size) -> Int {
  if @starts != starts or @length > length {
    self = Meter { starts, saving: -starts.size * reference_size - "\n".size }
  }

  while @length < length { @add_block(source) }

  @saving
}

fn Meter.add_block(edit self, source: Corpus) {
  copies = @starts.size
  entry = source.entries[@starts[0] + @length]
  @saving += (copies - 1) * entry.wording_size
  if @length > 0 and entry.gap is some(gap) { @saving += (copies - 1) * gap.size }
  for place, id in entry.values {
    value = source.values[id]
    column = @starts.map(start => source.entries[start + @length].values[place])
    if parameters.is_constant(column) {
      @saving += (copies - 1) * value.text.size
      continue
    }

    if @passed.has(column) {
      @saving -= value.name.size + braces_size
      @saving += column.sum(each_id => source.values[each_id].text.size)
    } else {
      // The value moves to each reference, with a space before it.
      @saving -= @labels.next(value.name).size + braces_size + copies
      @passed.add(column)
    }
  }

  @length += 1
}

// Says whether any passage saves more with this block and gap added, whatever the values are. The
// worst case is two copies, with a new parameter for each value, numbered as high as any can be.
pub fn always_gains(source: Corpus, entry: corpus.Entry, gap: corpus.Gap) -> Bool {
  number_size = "#{source.manuals[entry.manual].text.size}".size
  entry.wording_size + gap.size
    > entry.values.sum(id => source.values[id].name.size + number_size + braces_size + 2)
}

// Says whether a run's wording is no longer than a reference, with a space for each value. Such a
// run can only save anything by its values.
pub fn is_slight(source: Corpus, start: Size, length: Size) -> Bool {
  run = source.entries[start..start + length]
  size = run.sum(entry => entry.wording_size) + run[1..].sum(entry => entry.gap?.size else 0)
  size <= reference_size + run.sum(entry => entry.values.size)
}

// Says whether each value needs a parameter of its own. If so, it still does with more copies.
pub fn passes_every_value(source: Corpus, passage: Passage) -> Bool {
  columns = source.columns(passage)
  parameters.bind(columns).parameters.size == columns.size
}
