import ./corpus { Passage }
import ./samples { manuals }

type Value = a | bb | ccc
type Values = List<(Value, Value)> where 2 <= it.size <= 5

test "the saving is the number of bytes by which the files shrink" (values: Values) {
  texts = values.map(((model, load)) => {
    "# \{\{model:{model.name}}}\n\n\n- \{\{load:{load.name}}} for \{\{model:{model.name}}}\n"
      + "- End \{\{load:{model.name}}}\n"
  })

  documents = manuals(texts.map(text => text[..]))
  source = corpus.read(documents)
  starts = List.filled_by(values.size, at => Size(at * 3))
  var meter = Meter()
  for length in [1, 2, 3, 1, 3] {
    shared = [rewrite.make_fragment(source, Passage { starts, length }, "0001")]
    after = rewrite.with_references(source, shared).sum(manual => manual.text.size)
    expect meter.measure(source, starts, length)
      == texts.sum(text => text.size) - after - shared[0].file.size
  }
}
