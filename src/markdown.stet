// Finds the targets of a Markdown page's inline links, images, definitions and tags.
import ./paragraphs { run_size }
import ./tags { Span, whitespace }

pub const punctuation = ascii_set_where(c => c is '!'..='/' | ':'..='@' | '['..='`' | '{'..='~')
const blank = ascii_set(" \t")

// Returns the targets of a whole page, in order.
pub fn targets(page: [u8]) -> List<Span> {
  blocks = paragraphs.of(page)
  var found = List<Span>()

  // CommonMark has no tables, but where there are any, each row is read by itself.
  for paragraph in blocks.paragraphs + blocks.rows {
    read_paragraph(blocks.text[..paragraph.end], paragraph.start, edit found)
  }

  // Nothing is code or an escape in a block of HTML.
  for block in blocks.html {
    found.append(tags.targets(blocks.text[..block.end], block.start))
  }

  without_overlaps(found)
}

// Some text is read in two ways. If two targets overlap, the inner one counts.
fn without_overlaps(take spans: List<Span>) -> List<Span> {
  spans.sort_by(span => (-span.start, span.end))
  var kept = List<Span>()
  for span in spans {
    if kept.last() is some(next) and span.end > next.start { continue }
    kept.push(span)
  }

  kept.reversed()
}

// The paragraph runs from `start` to the end of the text.
fn read_paragraph(text: [u8], start: Size, edit found: List<Span>) {
  var at = start, brackets = List<Size>(), unmatched = Set<Size>()
  while at < text.size {
    match text[at] {
      '`' => at = code_span_end(text, at, edit unmatched)
      '<' => at = tags.read_tag(text, at, edit found)
      '[' => {
        brackets.push(at)
        at += 1
      }
      ']' => {
        at += 1
        opening = brackets.pop() else continue
        candidate = match text.get(at) {
          some('(') => inline_ending(text, at + 1)
          some(':') if is_label(text[start..], opening - start) => definition_ending(text, at + 1)
          else => none
        }

        ending = candidate else continue
        tags.add_target(text, ending.target, edit found)
        at = ending.end
      }
      else => at = step(text, at)
    }
  }
}

// Moves on by one byte, or by two over an escape.
fn step(text: [u8], at: Size) -> Size {
  is_escape = text[at] == '\\' and text.get(at + 1) is some(next) and punctuation.has(next)
  at + if is_escape { 2 } else { 1 }
}

// Backticks that aren't matched by just as many are plain text. `unmatched` has the counts that
// the rest of the paragraph has been searched for in vain.
fn code_span_end(text: [u8], start: Size, edit unmatched: Set<Size>) -> Size {
  marks = run_size(text[start..], '`')
  if unmatched.has(marks) { return start + marks }

  var at = start + marks
  while text[at..].find('`') is some(distance) {
    closing = run_size(text[at + distance..], '`')
    at += distance + closing
    if closing == marks { return at }
  }

  unmatched.add(marks)
  start + marks
}

// A definition's label begins its line, and isn't a footnote's.
fn is_label(paragraph: [u8], opening: Size) -> Bool {
  last_before = paragraph[..opening].last_where(byte => byte is not ' ' | '\t' | '>')
  last_before is none | some('\n' | '\r') and paragraph.get(opening + 1) != '^'
}

// What follows a link's `](` or a definition's `]:`.
data Ending { target: Span, end: Size }

fn inline_ending(text: [u8], start: Size) -> Ending? {
  ending = try read_target(text, text.skip(start, whitespace))
  end = text.skip(skip_title(text, ending.end, whitespace), whitespace)
  if text.get(end) == ')' { Ending { ..ending, end: end + 1 } } else { none }
}

fn definition_ending(text: [u8], start: Size) -> Ending? {
  ending = try read_target(text, text.skip(start, whitespace))
  end = text.skip(skip_title(text, ending.end, blank), blank)
  if text.get(end) is none | some('\n' | '\r') { Ending { ..ending, end } } else { none }
}

// A target is either between `<` and `>`, or has no spaces and only matched parentheses.
fn read_target(text: [u8], start: Size) -> Ending? {
  if text.get(start) == '<' {
    end = try closing_mark(text, start, '>')
    return Ending { target: Span { start: start + 1, end }, end: end + 1 }
  }

  var end = start, depth = 0
  while end < text.size and text[end] > ' ' and (text[end] != ')' or depth > 0) {
    // Giving up at the next link keeps a line of unclosed ones from taking quadratic time.
    if text[end..].starts_with("](") { return none }
    if text[end] == '(' { depth += 1 } else if text[end] == ')' { depth -= 1 }
    end = step(text, end)
  }

  if depth == 0 { Ending { target: Span { start, end }, end } } else { none }
}

// Returns `at` itself if no title follows.
fn skip_title(text: [u8], at: Size, gap: AsciiSet) -> Size {
  start = text.skip(at, gap)
  some(opening) = text.get(start) else return at
  if opening is not '"' | '\'' | '(' { return at }
  end = closing_mark(text, start, if opening == '(' { ')' } else { opening }) else return at
  end + 1
}

// Finds the mark that closes the one at `start`, unless that's opened again first.
fn closing_mark(text: [u8], start: Size, closing: u8) -> Size? {
  var at = start + 1
  while at < text.size and text[at] != closing and text[at] != text[start] { at = step(text, at) }
  if text.get(at) == closing { at } else { none }
}
