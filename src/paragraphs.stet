// Cuts a Markdown page into the stretches of text that a link or a code span can't reach out of,
// and leaves out its fenced blocks.
import ./tags { Span }

const byte_order_mark = "\u{feff}"
const line_ends = ascii_set("\r\n")
const digits = ascii_set("0123456789")

// A heading, a list item and a table's row each count as a paragraph. None includes the margin of
// its first line.
pub fn of(page: [u8]) -> List<Span> {
  var found = List<Span>(), fence: Fence? = none
  var open_quotes: Size? = none  // How deeply the last paragraph is quoted, while it may go on.
  for span in lines(page) {
    line = page[span.start..span.end]
    if fence is some(open) {
      role = open.role_of(line)
      if role is not :code { fence = none }
      if role is not :outside { continue }
    }

    margin = Margin.of(line)
    text = line[margin.size..]
    fence = Fence.opened_by(margin, text)
    if fence is not none or text.is_empty() {
      open_quotes = none
      continue
    }

    stands_alone = is_heading(text) or text.starts_with("|")
    if open_quotes is some(quotes)
        and margin.quotes <= quotes
        and not margin.has_bullet
        and not stands_alone {
      found[found.size - 1].end = span.end
    } else {
      found.push(Span { start: span.start + margin.size, end: span.end })
      open_quotes = if stands_alone { none } else { margin.quotes }
    }
  }

  found
}

// A line ends at LF, CR LF or CR.
fn lines(page: [u8]) -> List<Span> {
  var found = List<Span>()
  var start = if page.starts_with(byte_order_mark) { byte_order_mark.size } else { 0 }
  while start < page.size {
    end = start + page[start..].find_in_or_end(line_ends)
    found.push(Span { start, end })
    start = end + if page[end..].starts_with("\r\n") { 2 } else { 1 }
  }

  found
}

// What comes before a line's text. `indent` is the text's column, and `item_indent` is the column
// at which a list item that begins here goes on. Both count from the last `>`.
data Margin {
  size: Size = 0,
  quotes: Size = 0,
  indent: Size = 0,
  item_indent: Size = 0,
  has_bullet: Bool = false,
}

// Inside a fenced block, bullets and any further `>` are just code.
fn Margin.of(line: [u8], inside: Fence? = none) -> Margin {
  var margin = Margin {}
  while line.get(margin.size) is some(byte) {
    if byte is ' ' | '\t' {
      margin.size += 1
      margin.indent += if byte == '\t' { 4 - margin.indent % 4 } else { 1 }
    } else if byte == '>' and inside?.margin.quotes != margin.quotes {
      margin.size += 1
      margin.quotes += 1
      (margin.indent, margin.item_indent) = (0, 0)
    } else if inside is none and bullet_size(line[margin.size..]) is some(size) {
      margin.size += size
      margin.indent += size
      (margin.item_indent, margin.has_bullet) = (margin.indent + 1, true)
    } else {
      break
    }
  }

  margin
}

fn bullet_size(text: [u8]) -> Size? {
  number = text.span(digits).size
  sign = try text.get(number)
  is_bullet = if number == 0 { sign is '-' | '+' | '*' } else { sign is '.' | ')' }
  if is_bullet and ends_word(text, number + 1) { number + 1 } else { none }
}

fn is_heading(text: [u8]) -> Bool { text.starts_with("#") and ends_word(text, text.skip(0, "#")) }

fn ends_word(text: [u8], at: Int) -> Bool { text.get(at) is none | some(' ' | '\t') }

// `marks` is how many of `mark` opened the block.
data Fence { mark: u8, marks: Size, margin: Margin }
type Role = code | closing | outside

fn Fence.opened_by(margin: Margin, text: [u8]) -> Fence? {
  mark = try text.first()
  if mark is not '`' | '~' { return none }
  marks = run_size(text, mark)
  is_code_span = mark == '`' and text[marks..].has('`')
  if marks < 3 or is_code_span { none } else { Fence { mark, marks, margin } }
}

// A block that isn't closed ends with the quote or the list item that it's in. A fence may be up to
// three columns further in than that item's text.
fn Fence.role_of(self, line: [u8]) -> Role {
  margin = Margin.of(line, inside: self)
  text = line[margin.size..].trim_end()
  if margin.quotes < @margin.quotes { return :outside }
  if text.is_empty() { return :code }
  if margin.indent < max(@margin.item_indent, @margin.indent - 3) { return :outside }

  is_closing = run_size(text, @mark) == text.size and text.size >= @marks
  if is_closing and margin.indent <= @margin.indent + 3 { :closing } else { :code }
}

// Returns how many times `mark` is repeated at the start of the text.
pub fn run_size(text: [u8], mark: u8) -> Size {
  text.find_where(byte => byte != mark) else text.size
}
