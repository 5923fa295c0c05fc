// Splits a manual into blocks. A list item or a box is one block with all that's nested in it, and
// fragments are made of whole blocks, so they can't begin or end inside one.
part markup_rules

pub table Kind | title: Str {
  paragraph    | "paragraph"
  heading      | "heading"
  item         | "list item"
  box          | "box"
  listing      | "listing"
}

// A line is `text[start..end]`, without its line ending.
pub data Line { start: Size, end: Size } where start <= end

// A block is `text[start..end]`, without its last line ending. Lines are numbered from 1.
pub data Block { kind: Kind, start: Size, end: Size, first_line: Int, last_line: Int }

pub table Problem  | message: Str {
  unclosed_box     | "this box is never closed by a line of :::"
  unopened_box     | "this line closes a box, but none is open"
  unclosed_listing | "this listing is never closed"
}

pub data Invalid { line: Int, problem: Problem }

// A line is `enclosed` if it follows the opening line of a box or a listing, up to the closing one.
type Role = blank | enclosed | begins(Kind)

data Row { line: Line, indent: Size, role: Role }

// A group of rows, `rows[first..=last]`.
data Group { kind: Kind, first: Size, last: Size }

// The boxes and the listing that are open, each with the number of the line that opened it.
data Enclosures { boxes: List<Int> = [], listing: (Fence, Int)? = none }

type Fence = Text where it.size >= 3

pub const byte_order_mark = "\u{feff}"
const tab_width = 4
const digits = ascii_set("0123456789")
const separators = ascii_set(" \t")

// Lines end with LF or CR LF. A byte-order mark isn't part of the first one.
pub fn lines(text: Str) -> List<Line> {
  claim are_lines(text, result)
  claim every line in result { is_whole_line(text, line) }

  var found = List<Line>()
  var start = if text.starts_with(byte_order_mark) { byte_order_mark.size } else { 0 }
  while start < text.size {
    invariant are_lines_up_to(text, found, min(start, text.size))

    rest = text.bytes[start..]
    size = rest.find_or_end('\n')
    has_return = size < rest.size and rest[..size].ends_with("\r")
    found.push(Line { start, end: start + size - if has_return { 1 } else { 0 } })
    start += size + 1
  }

  found
}

// Fails for the same texts as `parse`.
pub fn check(text: Str) {
  claim if succeeds { leaves_nothing_open(text) }

  _ = classify(text)
}

pub fn parse(text: Str) -> List<Block> {
  claim if succeeds {
    every block in result { is_whole(text, block) }
  }

  claim if succeeds { shows_sections(text, result) }

  rows = classify(text)
  groups = group_rows(rows)
  blocks = groups.map(group => Block {
    kind: group.kind,
    start: rows[group.first].line.start,
    end: rows[group.last].line.end,
    first_line: group.first + 1,
    last_line: group.last + 1,
  })

  prove shows_sections(text, blocks) by { groups_show_sections(text, rows, groups, blocks) }
  blocks
}

// Says whether a cut just before this row, with `group` above it, would split a box or an item.
spec fn splits(group: Group, rows: [Row], at: Int) -> Bool {
  is_in_item = rows[at].indent > rows[group.first].indent
    or (at == group.last + 1 and rows[at].role == :begins(:paragraph))
  rows[at].role is :enclosed or (group.kind is :item and is_in_item)
}

// Says whether the groups divide up `rows[..end]` in order, leaving out only blank rows, and are
// cut only where they may be.
spec fn divides(groups: [Group], rows: [Row], end: Int) -> Bool {
  (every g in groups {
    g.first <= g.last < end and rows[g.first].role == :begins(g.kind)
  })
    and (every i in 0..groups.size {
      every at in (if i == 0 { 0 } else { groups[i - 1].last + 1 })..groups[i].first {
        rows[at].role is :blank
      }
    })
    and (every at in (if groups.size == 0 { 0 } else { groups[groups.size - 1].last + 1 })..end {
      rows[at].role is :blank
    })
    and (every i in 1..groups.size {
      groups[i - 1].last < groups[i].first and not splits(groups[i - 1], rows, groups[i].first)
    })
}

fn group_rows(rows: [Row]) -> List<Group> {
  claim divides(result, rows, rows.size)
  claim every group in result { may_begin(rows, group.first) and may_end(rows, group.last) }
  claim every at in 0..rows.size {
    if starts_section(rows, at) {
      any group in result { group.first == at }
    }
  }

  var groups = List<Group>()
  for at, row in rows {
    invariant divides(groups, rows, at)
    invariant every group in groups { may_begin(rows, group.first) }

    // A heading only joins the group above it if an item reaches it, and then it starts no section.
    invariant every done in 0..at {
      if starts_section(rows, done) {
        any group in groups { group.first == done }
      }
    }

    invariant if groups.last() is some(open) {
      rows[open.last].role is not :blank
        and (open.kind is not :item or item_reaches(rows, open.first, at - 1))
    }

    invariant every item in 0..at {
      if item_reaches(rows, item, at - 1) {
        groups.last() is some(open)
          and open.kind is :item
          and rows[open.first].indent <= rows[item].indent
      }
    }

    if row.role is :blank { continue }
    if row.role is :begins(kind)
        and not (groups.last() is some(open) and continues(open, rows, at)) {
      groups.push(Group { kind, first: at, last: at })
    } else {
      groups[groups.size - 1].last = at
    }
  }

  groups
}

// Says whether the row at `at`, which isn't enclosed, belongs to the group before it.
fn continues(group: Group, rows: [Row], at: Size) -> Bool {
  is_wrapped_text = rows[at].role == :begins(:paragraph) and at == group.last + 1
  match group.kind {
    :paragraph => is_wrapped_text
    :item => is_wrapped_text or rows[at].indent > rows[group.first].indent
    :heading | :box | :listing => false
  }
}

fn classify(text: Str) -> List<Row> {
  claim if succeeds { are_rows(text, result) }

  var rows = List<Row>(), open = Enclosures {}
  found = lines(text)
  for index, line in found {
    invariant rows.size == index and every at, row in rows { is_row(text, found, at, row) }
    invariant open.nesting() == nesting_at(text, found, index)
    invariant every count in 0..index { nesting_at(text, found, count).boxes >= 0 }

    content = text[line.start..line.end]
    role = open.read(content.trim(), index + 1)
    rows.push(Row { line, indent: indent_of(content), role })
  }

  if open.listing is some((_, line)) { fail Invalid { line, problem: :unclosed_listing } }
  if open.boxes.last() is some(line) { fail Invalid { line, problem: :unclosed_box } }
  rows
}

spec fn Enclosures.nesting(self) -> Nesting {
  Nesting { boxes: @boxes.size, fence: if @listing is some((fence, _)) { fence.bytes } else { [] } }
}

// Returns the role of the next line, which has been trimmed, and notes what it opens or closes.
fn Enclosures.read(edit self, content: Str, line: Int) -> Role {
  claim if succeeds { result == role_in(old @nesting(), content) }
  claim if succeeds { @nesting() == nesting_after(old @nesting(), content) }
  claim fails == (closes_box(content) and is_outside(old @nesting()))

  if @listing is some((fence, _)) {
    if content.starts_with(fence) and content.bytes.all(c => c == fence[0]) { @listing = none }
    return :enclosed
  }

  is_enclosed = not @boxes.is_empty()
  if is_box_end(content) {
    if @boxes.pop() is none { fail Invalid { line, problem: :unopened_box } }
    return :enclosed
  }

  // A box or a listing may open right after an item's marker.
  item_text = after_item_marker(content)
  opener = item_text else content
  var kind = if is_heading(content) { Kind.heading } else { Kind.paragraph }
  if opener.starts_with(":::") and not is_box_end(opener) {
    @boxes.push(line)
    kind = :box
  } else if fence_of(opener) is some(fence) {
    @listing = (fence, line)
    kind = :listing
  }

  if is_enclosed { return :enclosed }
  if content.is_empty() { return :blank }
  :begins(if item_text is none { kind } else { :item })
}

fn is_box_end(content: Str) -> Bool { content.size >= 3 and content.bytes.all(c => c == ':') }

fn is_heading(content: Str) -> Bool {
  claim result == is_title(content)

  level = content.skip(0, "#")
  level > 0 and content.get(level) is some(' ' | '\t')
}

// Returns the backticks or tildes that open a listing.
fn fence_of(content: Str) -> Str? {
  claim if result is some(fence) {
    fence.size >= 3 and fence == opening_fence(content)
  } else {
    opening_fence(content).size == 0
  }

  size = max(content.skip(0, "`"), content.skip(0, "~"))
  if size < 3 or content[size..].has(content[0]) { return none }
  content[..size]
}

// Returns what follows a list item's marker.
fn after_item_marker(content: Str) -> Str? {
  claim (result is not none) == is_item(content)
  claim if result is some(item_text) { item_text == without_marker(content) }

  size = content.find_in(separators) else content.size
  if is_marker(content[..size]) { content[size..].trim_start() } else { none }
}

// A marker is a bullet, or is written as "a)", "a.", "(a)", "12)", "12." or "2.1." is.
fn is_marker(word: [u8]) -> Bool {
  claim result == (is_bullet(word) or is_lettered(word) or is_numbered(word) or is_dotted(word))

  prove every at in 1..word.size {
    appears_at(word, "..", at - 1) == (word[at - 1] == '.' and word[at] == '.')
  }

  match word {
    ['-' | '*' | '+'] => true
    ['a'..='z' | 'A'..='Z', '.' | ')'] | ['(', 'a'..='z' | 'A'..='Z', ')'] => true
    ['0'..='9', .., ')'] => word.skip(0, digits) == word.size - 1
    ['0'..='9', .., '.'] => word.all(c => c is '0'..='9' | '.') and not word.contains("..")
    else => word == "•"
  }
}

// Counts past all that `trim` removes, so that a page break doesn't hide the indent after it.
fn indent_of(content: Str) -> Size {
  claim result == indent_from(content, 0)

  var columns = 0
  for at, c in content.bytes {
    invariant indent_from(content.bytes[at..], columns) == indent_from(content, 0)

    match c {
      ' ' => columns += 1
      '\t' => columns += tab_width - columns % tab_width
      '\n' | '\r' | '\u{c}' => {}
      else => break
    }
  }

  columns
}
