// How a link's target is spelled.
import html
import system
import ./chars { punctuation, scheme_chars }
import ./formats { Format }
import ./places

const unescaped =
  ascii_set_where(c => c.is_letter() or c.is_digit() or c is '-' | '.' | '_' | '~' | '/')

// A relative path, which takes the first `size` bytes of its target. The rest is the query and the
// fragment.
pub data Target { steps: List<Text>, size: Size }

// Returns none for a URL, and for a target that begins with `/`, `?` or `#`.
pub fn read(written: [u8], format: Format) -> Target? {
  var path = List<u8>(), size = 0
  while size < written.size {
    (meaning, spelling) = first_character(written[size..], format)
    if meaning is ['?'] | ['#'] { break }
    path.extend(meaning)
    size += spelling
  }

  decoded = system.decode_file_name(path.percent_decode_lenient())
  if decoded.is_empty() or decoded.starts_with("/") or has_scheme(path) { return none }
  Target { steps: decoded.split('/').map(step => "{step}"), size }
}

// Returns what the start of a target stands for, as `&amp;` does for `&`, and how long that is.
fn first_character(written: [u8], format: Format) -> (List<u8>, Size) {
  if format is :markdown and written is ['\\', next, ..] and punctuation.has(next) {
    return ([next], 2)
  }

  if written[0] == '&'
      and html.parse_reference(written[1..], in_attribute: true) is some((text, size))
      and written[size] == ';' {
    return (copy text.bytes, size + 1)
  }

  ([written[0]], 1)
}

fn has_scheme(path: [u8]) -> Bool {
  path[0].is_letter() and path.get(path.skip(0, scheme_chars)) == ':'
}

// One that ends with `/`, `.` or `..` can only name a folder.
pub fn Target.may_be_file(self) -> Bool { @steps.last() is some(last) and places.is_name(last) }

// Spells another path in this one's place. A folder keeps its last slash.
pub fn Target.respell(self, steps: [Text]) -> Text {
  path = steps.join("/") + if @steps.last() == "" { "/" } else { "" }
  system.raw_name_bytes(path).percent_encode(keep: unescaped)
}
