// Finds the targets of a Markdown page's inline links, images, definitions and tags.
import ./chars { punctuation, run_size, whitespace }
import ./markdown/blocks { Blocks }
import ./markdown/raw_html { Enclosure }
import ./spans { Span, add_target }
import ./tags

const blank = ascii_set(" \t")

// Returns the targets of a whole page, in order.
pub fn targets(page: [u8]) -> List<Span> {
  blocks = Blocks(page)
  var found = List<Span>()

  // CommonMark has no tables, but where there are any, each row is read by itself.
  for text in blocks.texts + blocks.rows {
    read_block(blocks.page[..text.end], text.start, edit found)
  }

  // Nothing is code or an escape in a block of HTML.
  for block in blocks.html {
    found.append(tags.targets(blocks.page[..block.end], block.start))
  }

  without_overlaps(found)
}

// Some text is read in two ways. If two targets overlap, the inner one counts.
fn without_overlaps(take spans: List<Span>) -> List<Span> {
  spans.sort_by(span => (-span.start, span.end))
  var kept = List<Span>()
  for span in spans {
    if kept.last() is some(next) and span.end > next.start { continue }
    kept.push(span)
  }

  kept.reversed()
}

// The block runs from `start` to the end of the text, and may begin with definitions.
fn read_block(text: [u8], start: Size, edit found: List<Span>) {
  var at = start
  while definition(text, at) is some(ending) {
    add_target(text, ending.target, edit found)
    at = text.skip(ending.end, whitespace)
  }

  read_inlines(text, at, edit found)
}

// A `[` that hasn't been closed yet.
data Bracket { at: Size, is_image: Bool }

// Only what CommonMark consumes is skipped. Whatever else is taken for a link is read again as
// text.
fn read_inlines(text: [u8], start: Size, edit found: List<Span>) {
  var at = start, brackets = List<Bracket>(), last_link = start, searches = Searches {}
  while at < text.size {
    match text[at] {
      '`' => at = code_span_end(text, at, edit searches.unmatched)
      '<' => at = read_angled(text, at, edit searches, edit found)
      '!' if text.get(at + 1) == '[' => {
        brackets.push(Bracket { at, is_image: true })
        at += 2
      }
      '[' => {
        if begins_line(text, at) and definition(text, at) is some(ending) {
          add_target(text, ending.target, edit found)
        }

        brackets.push(Bracket { at, is_image: false })
        at += 1
      }
      ']' => {
        at += 1
        opening = brackets.pop() else continue
        if opening.at < last_link and not opening.is_image { continue }  // Links don't nest.
        ending = inline_ending(text, at) else continue
        add_target(text, ending.target, edit found)
        if not opening.is_image { last_link = at }
        at = ending.end
      }
      else => at = step(text, at)
    }
  }
}

// What a paragraph has been searched for in vain, and where its last malformed tag ended. Looking
// there again could take quadratic time.
type Searches { unmatched: Set<Size> = Set(), unclosed: Set<Enclosure> = Set(), tag_end: Size = 0 }

// Reads what begins with the `<` at `start`, and returns where to go on.
fn read_angled(text: [u8], start: Size, edit searches: Searches, edit found: List<Span>) -> Size {
  if raw_html.autolink_end(text, start) is some(end) { return end }

  if Enclosure.opened_by(text[start..]) is some(kind) and not searches.unclosed.has(kind) {
    inside = start + 2
    if text[inside..].find_bytes(kind.closing) is some(size) {
      read_inlines(text[..inside + size], inside, edit found)
      return inside + size + kind.closing.size
    }

    searches.unclosed.add(kind)
  }

  if raw_html.strict_tag_end(text, start) is some(end) {
    _ = tags.read_tag(text[..end], start, edit found)
    return end
  }

  // A template may yet make a tag of it.
  if start >= searches.tag_end { searches.tag_end = tags.read_tag(text, start, edit found) }
  start + 1
}

// Moves on by one byte, or by two over an escape.
fn step(text: [u8], at: Size) -> Size {
  is_escape = text[at] == '\\' and text.get(at + 1) is some(next) and punctuation.has(next)
  at + if is_escape { 2 } else { 1 }
}

// Backticks that aren't matched by just as many are plain text. `unmatched` has the counts that
// the rest of the paragraph has been searched for in vain.
fn code_span_end(text: [u8], start: Size, edit unmatched: Set<Size>) -> Size {
  marks = run_size(text[start..], '`')
  if unmatched.has(marks) { return start + marks }

  var at = start + marks
  while text[at..].find('`') is some(distance) {
    closing = run_size(text[at + distance..], '`')
    at += distance + closing
    if closing == marks { return at }
  }

  unmatched.add(marks)
  start + marks
}

fn begins_line(text: [u8], at: Size) -> Bool {
  text[..at].last_where(byte => byte is not ' ' | '\t' | '>') is some('\n' | '\r')
}

// What follows a link's `](` or a definition's `]:`.
data Ending { target: Span, end: Size }

fn inline_ending(text: [u8], start: Size) -> Ending? {
  if text.get(start) != '(' { return none }
  ending = try read_target(text, text.skip(start + 1, whitespace))
  end = text.skip(title_end(text, ending.end) else ending.end, whitespace)
  if text.get(end) == ')' { Ending { ..ending, end: end + 1 } } else { none }
}

// A footnote isn't a definition.
fn definition(text: [u8], start: Size) -> Ending? {
  if text.get(start) != '[' or text.get(start + 1) == '^' { return none }
  label_end = try closing_mark(text, start, ']')
  if text.get(label_end + 1) != ':' or text[start + 1..label_end].trim().is_empty() { return none }

  ending = try read_target(text, text.skip(label_end + 2, whitespace))
  if title_end(text, ending.end) is some(end) and ends_line(text, end) {
    return Ending { ..ending, end }
  }

  if ends_line(text, ending.end) { ending } else { none }
}

fn ends_line(text: [u8], at: Size) -> Bool {
  text.get(text.skip(at, blank)) is none | some('\n' | '\r')
}

// A target is either between `<` and `>`, or has no spaces and only matched parentheses.
fn read_target(text: [u8], start: Size) -> Ending? {
  if text.get(start) == '<' {
    end = try closing_mark(text, start, '>')
    if text[start..end].any(byte => byte is '\n' | '\r') { return none }
    return Ending { target: Span { start: start + 1, end }, end: end + 1 }
  }

  var end = start, depth = 0
  while end < text.size and text[end] > ' ' and (text[end] != ')' or depth > 0) {
    // Giving up at the next link keeps a line of unclosed ones from taking quadratic time.
    if text[end..].starts_with("](") { return none }
    if text[end] == '(' { depth += 1 } else if text[end] == ')' { depth -= 1 }
    end = step(text, end)
  }

  if depth == 0 { Ending { target: Span { start, end }, end } } else { none }
}

// A title is set off by whitespace.
fn title_end(text: [u8], at: Size) -> Size? {
  start = text.skip(at, whitespace)
  opening = try text.get(start)
  if start == at or opening is not '"' | '\'' | '(' { return none }
  1 + try closing_mark(text, start, if opening == '(' { ')' } else { opening })
}

// Finds the mark that closes the one at `start`, unless that's opened again first.
fn closing_mark(text: [u8], start: Size, closing: u8) -> Size? {
  var at = start + 1
  while at < text.size and text[at] != closing and text[at] != text[start] { at = step(text, at) }
  if text.get(at) == closing { at } else { none }
}
