// Replaces parts of a text, and leaves the rest of it as it was.

// `text` takes the place of the bytes at `start..end`.
pub data Edit { start: Size, end: Size, text: Text } where start <= end

// Says whether `after` is `before` with these edits made. They have to be in order, with no
// overlap.
pub spec fn turn(edits: [Edit], before: [u8], after: [u8]) -> Bool {
  are_apart(edits, before.size) and after == edited_part(before, edits) + before[end_of(edits)..]
}

spec fn are_apart(edits: [Edit], size: Int) -> Bool {
  (every change in edits { change.end <= size })
    and every i in 1..edits.size { edits[i - 1].end <= edits[i].start }
}

spec fn end_of(edits: [Edit]) -> Int {
  if edits.size == 0 { 0 } else { edits[edits.size - 1].end }
}

// What the text becomes, as far as the end of the last edit.
spec fn edited_part(text: [u8], edits: [Edit]) -> [u8] {
  last = edits.last() else return []
  earlier = edits[..edits.size - 1]
  kept = if end_of(earlier) <= last.start <= text.size {
    text[end_of(earlier)..last.start]
  } else {
    []
  }

  edited_part(text, earlier) + kept + last.text.bytes
}

pub fn apply(text: Str, edits: [Edit]) -> Text {
  require edits.all(change => change.end <= text.size)
  claim turn(edits, text, result)

  var edited = "", done = 0
  for at, next in edits {
    // All that comes before `done` has been written, with its edits made.
    invariant edited == edited_part(text, edits[..at])

    edited.add(text[done..next.start])
    edited.add(next.text)
    done = next.end
  }

  edited.add(text[done..])
  edited
}

// Returns the edits that turn the edited text back into this one.
pub fn undoing(text: Str, edits: [Edit]) -> List<Edit> {
  claim result.size == edits.size
  claim every at, change in edits {
    change.end <= text.size and result[at].text == text[change.start..change.end]
  }

  claim if apply(text, edits) returns edited { turn(result, edited, text) }

  spec edited = edited_part(text, edits) + text.bytes[min(end_of(edits), text.size)..]
  var undone = List<Edit>(), done = 0, end = 0
  for at, next in edits {
    invariant undone.size == at and done == end_of(edits[..at]) and end == end_of(undone)
    invariant done <= text.size and end == edited_part(text, edits[..at]).size
    invariant are_apart(undone, end)
    invariant edited_part(edited, undone) == text.bytes[..done]

    proof begins_the_same(text, edits, at + 1)
    start = end + text[done..next.start].size
    end = start + next.text.size
    undone.push(Edit { start, end, text: text[next.start..next.end] })
    done = next.end
  }

  undone
}

proof fn begins_the_same(text: [u8], edits: [Edit], count: Int) {
  require 0 <= count <= edits.size
  claim edited_part(text, edits).starts_with(edited_part(text, edits[..count]))

  if count < edits.size { begins_the_same(text, edits[..edits.size - 1], count) }
}

expect apply("a b c", [Edit { start: 0, end: 1, text: "xy" }, Edit { start: 2, end: 4, text: "" }])
  == "xy c"
