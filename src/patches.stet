// Writes what `patch -p1` needs to change one page.
import system
import ./spans { Span }

pub data Edit { span: Span, replacement: Text }

// The edits have to be in order, and mustn't add or remove a line feed. Each changed line gets a
// hunk of its own, with no context.
pub fn write(path: Str, page: [u8], edits: [Edit]) -> List<u8> {
  if edits.is_empty() { return [] }

  mended = edited(page, edits)
  new_lines = mended.split_inclusive('\n')
  var patch = concat(["--- ", file_name("a/{path}"), "\n+++ ", file_name("b/{path}"), "\n"])
  for at, line in page.split_inclusive('\n') {
    if line == new_lines[at] { continue }
    patch.extend("@@ -{at + 1} +{at + 1} @@\n")
    patch.extend(hunk_line("-", line))
    patch.extend(hunk_line("+", new_lines[at]))
  }

  patch
}

fn edited(page: [u8], edits: [Edit]) -> List<u8> {
  var mended = List<u8>(), done = 0
  for change in edits {
    mended.extend(page[done..change.span.start])
    mended.extend(change.replacement)
    done = change.span.end
  }

  mended + page[done..]
}

fn hunk_line(sign: Str, line: [u8]) -> List<u8> {
  concat([sign, line, if line.ends_with("\n") { "" } else { "\n\\ No newline at end of file\n" }])
}

// `patch` ends a name at its first space, unless it's quoted as in C.
fn file_name(path: Str) -> Text {
  if not system.has_escapes(path) and path.bytes.all(byte => is_plain(byte)) { return path }

  var quoted = "\""
  for byte in system.raw_name_bytes(path) {
    if byte == ' ' or (byte < 0x80 and is_plain(byte)) {
      quoted.push_char(Char(byte))
    } else {
      quoted.add("\\{Int(byte).to_radix(8, 3)}")
    }
  }

  quoted + "\""
}

fn is_plain(byte: u8) -> Bool { byte > ' ' and byte is not '"' | '\\' | 0x7f }
