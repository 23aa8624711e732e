// Stretches of a page. A page is bytes, since its encoding is unknown.
import ./chars { whitespace }

// Where something is written in a page.
pub data Span { start: Size, end: Size }

// As in a browser, the whitespace around a target isn't part of it. One that's broken over several
// lines is left out.
pub fn add_target(text: [u8], written: Span, edit found: List<Span>) {
  start = text[..written.end].skip(written.start, whitespace)
  target = text[start..written.end].trim_end_chars(whitespace)
  if target.is_empty() or target.has('\n') or target.has('\r') { return }
  found.push(Span { start, end: start + target.size })
}
