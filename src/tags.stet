// Finds the `href` and `src` values in HTML tags. It's as lenient as a browser, so that a sloppy
// tag or a template's still has its links mended. What Markdown takes for a tag is in
// markdown/raw_html.stet.
import ./chars { whitespace }
import ./spans { Span, add_target }

// Brackets and backticks end a name too, so that a stray `<` can't swallow the Markdown after it.
const name_ends = ascii_set(" \t\r\n\u{c}<>=/\"'[]`")

// Here a value without quotes may have quotes, `=` and backticks in it.
const lenient_value_ends = ascii_set(" \t\r\n\u{c}<>")

// Returns the targets from `start` to the end of the page, in order.
pub fn targets(page: [u8], start: Size = 0) -> List<Span> {
  var found = List<Span>(), at = start
  while page[at..].find('<') is some(distance) { at = read_tag(page, at + distance, edit found) }
  found
}

// Adds the targets of the tag whose `<` is at `start`, and returns where its attributes end.
pub fn read_tag(text: [u8], start: Size, edit found: List<Span>) -> Size {
  if text.get(start + 1) is not some('a'..='z' | 'A'..='Z') { return start + 1 }

  var at = end_of(text, start + 1, name_ends)
  loop {
    name_start = text.skip(at, whitespace)
    name = text[name_start..end_of(text, name_start, name_ends)]
    if name.is_empty() { return at }

    at = text.skip(name_start + name.size, whitespace)
    if text.get(at) != '=' { continue }

    at = text.skip(at + 1, whitespace)
    if text.get(at) is some(quote) and quote is '"' | '\'' {
      size = text[at + 1..].find(quote) else return at
      if name.equals_no_case_ascii("href") or name.equals_no_case_ascii("src") {
        add_target(text, Span { start: at + 1, end: at + 1 + size }, edit found)
      }

      at += size + 2
    } else {
      at = end_of(text, at, lenient_value_ends)
    }
  }
}

fn end_of(text: [u8], start: Size, ends: AsciiSet) -> Size {
  start + text[start..].find_in_or_end(ends)
}
