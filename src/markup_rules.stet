part of markup

// What the markup means, for the claims in markup.stet. It's written from README.md and NOTES.md,
// and shares no function with the code that it judges.

// Says whether these are all the lines of the text, in order and without their endings.
spec fn are_lines(text: [u8], found: [Line]) -> Bool { are_lines_up_to(text, found, text.size) }

spec fn are_lines_up_to(text: [u8], found: [Line], end: Int) -> Bool {
  top = if text.starts_with("\u{feff}") { 3 } else { 0 }
  (every i, line in found {
    is_line(text, line)
      and line.start < text.size
      and line.start == if i == 0 { top } else { after(text, found[i - 1]) }
  }) and end == if found.size == 0 { top } else { after(text, found[found.size - 1]) }
}

spec fn is_line(text: [u8], line: Line) -> Bool {
  line.end <= text.size
    and (every at in line.start..line.end { text[at] != '\n' })
    and (line.end == text.size or text[line.end] == '\n' or appears_at(text, "\r\n", line.end))
    and not (line.start < line.end and appears_at(text, "\r\n", line.end - 1))
}

// Says whether this is one line of the text, from its beginning to its end.
pub spec fn is_whole_line(text: [u8], line: Line) -> Bool {
  is_line(text, line)
    and (line.start == 0 or text[line.start - 1] == '\n' or text[..line.start] == "\u{feff}")
}

// Where the next line starts.
spec fn after(text: [u8], line: Line) -> Int {
  if line.end >= text.size {
    text.size
  } else if text[line.end] == '\r' {
    line.end + 2
  } else {
    line.end + 1
  }
}

spec fn is_space(c: u8) -> Bool { c is ' ' | '\t' | '\n' | '\r' | '\u{c}' }

// The column in which a line's text begins, when it's counted from `column`.
spec fn indent_from(line: [u8], column: Int) -> Int {
  first = line.first() else return column
  if not is_space(first) { return column }
  next = if first == ' ' {
    column + 1
  } else if first == '\t' {
    (column / 4 + 1) * 4
  } else {
    column
  }

  indent_from(line[1..], next)
}

// The rest are about a line that has been trimmed.

spec fn first_word_size(content: [u8]) -> Int {
  content.find_where(c => c is ' ' | '\t') else content.size
}

spec fn is_item(content: [u8]) -> Bool {
  word = content[..first_word_size(content)]
  is_bullet(word) or is_lettered(word) or is_numbered(word) or is_dotted(word)
}

spec fn is_bullet(word: [u8]) -> Bool {
  (word.size == 1 and word[0] is '-' | '*' | '+') or word == "•"
}

// As in "a)", "B." or "(c)".
spec fn is_lettered(word: [u8]) -> Bool {
  ((word.size == 2 and word[1] is '.' | ')')
      or (word.size == 3 and word[0] == '(' and word[2] == ')'))
    and word[word.size - 2] is 'a'..='z' | 'A'..='Z'
}

// As in "12." or "12)".
spec fn is_numbered(word: [u8]) -> Bool {
  word.size > 1
    and word[word.size - 1] is '.' | ')'
    and every at in 0..word.size - 1 { word[at] is '0'..='9' }
}

// Numbers that are each followed by a dot, as in "2.1.3.".
spec fn is_dotted(word: [u8]) -> Bool {
  word.last() == '.' and every at, c in word {
    c is '0'..='9' or (c == '.' and at > 0 and word[at - 1] is '0'..='9')
  }
}

spec fn without_marker(content: [u8]) -> [u8] {
  if not is_item(content) { return content }
  rest = content[first_word_size(content)..]
  rest[(rest.find_where(c => not is_space(c)) else rest.size)..]
}

spec fn is_title(content: [u8]) -> Bool {
  size = first_word_size(content)
  0 < size < content.size and every at in 0..size { content[at] == '#' }
}

spec fn closes_box(content: [u8]) -> Bool {
  content.size >= 3 and every c in content { c == ':' }
}

spec fn opens_box(content: [u8]) -> Bool {
  content.starts_with(":::") and any c in content { c != ':' }
}

// The backticks or tildes that open a listing, or nothing.
spec fn opening_fence(content: [u8]) -> [u8] {
  if not content.starts_with("```") and not content.starts_with("~~~") { return [] }
  size = content.find_where(c => c != content[0]) else content.size
  if every at in size..content.size { content[at] != content[0] } { content[..size] } else { [] }
}

spec fn closes_listing(content: [u8], fence: [u8]) -> Bool {
  content.starts_with(fence) and fence.size > 0 and every c in content { c == fence[0] }
}

// How many boxes are open, and the fence of the listing that's open, if one is.
spec data Nesting { boxes: Int, fence: [u8] }

spec fn is_outside(nesting: Nesting) -> Bool { nesting.boxes == 0 and nesting.fence.size == 0 }

spec fn nesting_after(before: Nesting, content: [u8]) -> Nesting {
  if before.fence.size > 0 {
    return if closes_listing(content, before.fence) {
      Nesting { ..before, fence: [] }
    } else {
      before
    }
  }

  if closes_box(content) { return Nesting { ..before, boxes: before.boxes - 1 } }
  if opens_box(without_marker(content)) { return Nesting { ..before, boxes: before.boxes + 1 } }
  Nesting { ..before, fence: opening_fence(without_marker(content)) }
}

spec fn role_in(before: Nesting, content: [u8]) -> Role {
  if not is_outside(before) { return :enclosed }
  if content.size == 0 { return :blank }
  if is_item(content) { return :begins(:item) }
  if opens_box(content) { return :begins(:box) }
  if opening_fence(content).size > 0 { return :begins(:listing) }
  if is_title(content) { :begins(:heading) } else { :begins(:paragraph) }
}

spec fn text_of(text: [u8], line: Line) -> [u8] {
  if line.end <= text.size { text[line.start..line.end] } else { [] }
}

// What's open after the first `count` lines.
spec fn nesting_at(text: [u8], found: [Line], count: Int) -> Nesting {
  if not 0 < count <= found.size { return Nesting { boxes: 0, fence: [] } }
  nesting_after(nesting_at(text, found, count - 1), text_of(text, found[count - 1]).trim())
}

spec fn is_row(text: [u8], found: [Line], at: Int, row: Row) -> Bool {
  0 <= at < found.size
    and row.line == found[at]
    and row.indent == indent_from(text_of(text, row.line), 0)
    and row.role == role_in(nesting_at(text, found, at), text_of(text, row.line).trim())
}

// Says whether each line has its right indent and role, no box is closed before it's opened, and
// nothing is left open.
spec fn are_rows(text: [u8], rows: [Row]) -> Bool {
  any found: List<Line> {
    are_lines(text, found)
      and rows.size == found.size
      and (every at, row in rows { is_row(text, found, at, row) })
      and (every count in 0..found.size { nesting_at(text, found, count).boxes >= 0 })
      and is_outside(nesting_at(text, found, found.size))
  }
}

// Says whether every box and listing in the text is closed.
pub spec fn leaves_nothing_open(text: [u8]) -> Bool {
  opaque
  any rows: List<Row> { are_rows(text, rows) }
}

// Says whether the list item that begins in row `item`, at any depth, goes on as far as row `at`.
spec fn item_reaches(rows: [Row], item: Int, at: Int) -> Bool {
  0 <= item <= at < rows.size
    and rows[item].role == :begins(:item)
    and every next in item + 1..at + 1 {
      rows[next].role is :blank | :enclosed
        or rows[next].indent > rows[item].indent
        or (rows[next].role == :begins(:paragraph) and rows[next - 1].role is not :blank)
    }
}

// Says whether a row of text is inside no box, listing or item that began above it.
spec fn may_begin(rows: [Row], at: Int) -> Bool {
  0 <= at < rows.size
    and rows[at].role is :begins(_)
    and every item in 0..at { not item_reaches(rows, item, at) }
}

// Says whether only blank rows follow this one, up to the end or to one where a block may begin.
spec fn may_end(rows: [Row], last: Int) -> Bool {
  0 <= last < rows.size and any next in last + 1..rows.size + 1 {
    (next == rows.size or may_begin(rows, next))
      and every at in last + 1..next { rows[at].role is :blank }
  }
}

// Says whether a block is whole lines of the text, and cuts no list item, box or listing.
pub spec fn is_whole(text: [u8], block: Block) -> Bool {
  opaque
  any rows: List<Row> {
    are_rows(text, rows)
      and may_begin(rows, block.first_line - 1)
      and may_end(rows, block.last_line - 1)
      and block.start == rows[block.first_line - 1].line.start
      and block.end == rows[block.last_line - 1].line.end
  }
}

// Says whether `text[start..end]` begins where a whole block does, and ends where one does.
pub spec fn is_whole_span(text: [u8], start: Int, end: Int) -> Bool {
  (any first: Block { is_whole(text, first) and first.start == start })
    and any last: Block { is_whole(text, last) and last.end == end }
}

// Says whether this row is a heading that's inside no box, listing or item.
spec fn starts_section(rows: [Row], at: Int) -> Bool {
  may_begin(rows, at) and rows[at].role == :begins(:heading)
}

// Says whether no section starts in `text[from..to]`.
pub spec fn starts_no_section(text: [u8], from: Int, to: Int) -> Bool {
  every rows: List<Row> {
    if are_rows(text, rows) { has_no_start(rows, from, to) }
  }
}

spec fn has_no_start(rows: [Row], from: Int, to: Int) -> Bool {
  every at, row in rows {
    if from <= row.line.start < to { not starts_section(rows, at) }
  }
}

// Says whether a section starts only on the first line of a heading block, from the first of these
// blocks to the last.
pub spec fn shows_sections(text: [u8], blocks: [Block]) -> Bool {
  every at, block in blocks {
    starts_no_section(text, block.start + 1, block.end)
      and (at == 0 or goes_on(text, blocks[at - 1], block))
  }
}

// Says whether a block is a heading, or else begins in the section where the one above it ends.
pub spec fn goes_on(text: [u8], above: Block, block: Block) -> Bool {
  block.kind is :heading or starts_no_section(text, above.end, block.start + 1)
}

proof fn groups_show_sections(text: [u8], rows: [Row], groups: [Group], blocks: [Block]) {
  require are_rows(text, rows) and divides(groups, rows, rows.size)
  require every at in 0..rows.size {
    if starts_section(rows, at) {
      any group in groups { group.first == at }
    }
  }

  require blocks.size == groups.size and every at, group in groups {
    blocks[at].kind == group.kind
      and blocks[at].start == rows[group.first].line.start
      and blocks[at].end == rows[group.last].line.end
  }

  claim shows_sections(text, blocks)

  prove every others: List<Row> {
    if are_rows(text, others) { rows == others }
  } by {
    rows_are_unique(text, rows, others)
  }

  prove every i in 0..rows.size {
    every j in i + 1..rows.size { rows[i].line.end < rows[j].line.start }
  }

  prove every i in 0..groups.size {
    every j in i + 1..groups.size { groups[i].last < groups[j].first }
  }

  prove every at in 1..blocks.size {
    blocks[at].kind is :heading or has_no_start(rows, blocks[at - 1].end, blocks[at].start + 1)
  }
}

// A text has just one list of rows, so what holds of those that the parser found holds of any.
proof fn rows_are_unique(text: [u8], rows: [Row], others: [Row]) {
  require are_rows(text, rows) and are_rows(text, others)
  claim rows == others

  prove every found: List<Line>, other: List<Line> {
    if are_lines(text, found) and are_lines(text, other) { found == other }
  } by {
    lines_are_unique(text, found, other)
  }
}

proof fn lines_are_unique(text: [u8], found: [Line], other: [Line]) {
  require are_lines(text, found) and are_lines(text, other)
  claim found == other

  lines_agree(text, found, other, min(found.size, other.size))
}

proof fn lines_agree(text: [u8], found: [Line], other: [Line], count: Int) {
  require are_lines(text, found) and are_lines(text, other)
  require 0 <= count <= min(found.size, other.size)
  claim every at in 0..count { found[at] == other[at] }

  if count > 0 { lines_agree(text, found, other, count - 1) }
}
