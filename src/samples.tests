// Manuals for the tests.
import ./corpus { Document }

// Names the texts a.md, b.md and so on.
pub fn manuals(texts: [Str]) -> List<Document> {
  List.filled_by(texts.size, at => Document { name: "{Char(u8('a' + at))}.md", text: texts[at] })
}
