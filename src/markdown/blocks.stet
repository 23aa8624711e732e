// Cuts a Markdown page into the stretches of text that a link or a code span can't reach out of,
// and leaves out its fenced blocks. The blocks are CommonMark's, but indented code is read too.
import ../chars { line_ends, run_size }
import ./raw_html { HtmlBlock }
import ../spans { Span }

const byte_order_mark = "\u{feff}"
const digits = ascii_set("0123456789")

// A line that's indented this far begins no block but indented code.
const code_indent = 4

pub data Blocks {
  // The page with a space for each `>` of a block quote, so that a span is the same in both.
  page: List<u8>,
  // Each paragraph, heading and block of HTML, without the margin of its first line.
  texts: List<Span> = [],
  // Those of the texts that are HTML.
  html: List<Span> = [],
  // Those of the texts' lines that may be a table's.
  rows: List<Span> = [],
}

pub fn Blocks.new(page: [u8]) -> Blocks {
  var reader = Reader { blocks: Blocks { page } }
  var start = if page.starts_with(byte_order_mark) { byte_order_mark.size } else { 0 }
  while start < page.size {
    end = start + page[start..].find_in_or_end(line_ends)
    reader.read_line(Line(page[..end], start))
    start = end + if page[end..].starts_with("\r\n") { 2 } else { 1 }
  }

  reader.blocks
}

// An item's lines are indented by its `width`.
type Container = quote | item(width: Size) | indented_code
type Leaf = nothing | paragraph | fence(Fence) | html(HtmlBlock)

// The open blocks, outermost first. `quotes` and `code` are positions in `containers`: each
// quote's, and the first indented code's. `deep_fence` was opened in a paragraph, too far in to
// count.
type Reader {
  blocks: Blocks,
  containers: List<Container> = [],
  quotes: List<Size> = [],
  code: Size? = none,
  is_item_empty: Bool = false,
  leaf: Leaf = :nothing,
  deep_fence: Fence? = none,
}

fn Reader.read_line(edit self, take line: Line) {
  depth = @enter_containers(edit line)
  is_inside = depth == @containers.size
  if is_inside and @continues_verbatim(line) { return }

  // A paragraph can go on without its quotes and items, but not outside of indented code.
  is_in_paragraph = @leaf is :paragraph and not (@code is some(code) and code >= depth)
  var opening = line.opening(is_in_paragraph, is_inside)
  if is_in_paragraph and opening is :leaf(:paragraph) { return @continue_paragraph(line) }

  @close_to(depth)
  if line.is_blank() { return }

  deep_fence = @deep_fence.take()
  while opening is :container(container) {
    @open(container, edit line)

    // Other dialects take such a fence for one, so its end mustn't be taken for a start.
    if container is :indented_code and deep_fence is some(fence) {
      @leaf = :fence(fence)
      if @continues_verbatim(line) { return }
    }

    opening = line.opening(false, false)
  }

  @is_item_empty = line.is_blank() and @containers.last() is some(:item(_))
  if opening is :leaf(leaf) { @leaf = leaf }
  if opening is :heading | :leaf(:paragraph | :html(_)) {
    @blocks.texts.push(line.span())
    if @leaf is :html(_) { @blocks.html.push(line.span()) }
    @add_text(line)
  }
}

// Returns how many of the open containers the line is in, and moves past their margins.
fn Reader.enter_containers(edit self, edit line: Line) -> Size {
  var quotes = 0
  for depth in 0..@containers.size {
    // Items may be nested deeply, so a blank line doesn't visit them.
    if line.is_blank() {
      return @quotes.get(quotes) else @containers.size - Int(@is_item_empty)
    }

    match @containers[depth] {
      :quote if line.indent() < code_indent and line.text().starts_with(">") => {
        @blocks.page[line.at] = ' '
        line.enter_quote()
        quotes += 1
      }
      :item(width) if line.indent() >= width => line.margin += width
      :indented_code if line.indent() >= code_indent => line.margin += code_indent
      else => return depth
    }
  }

  @containers.size
}

// Takes a line that belongs to the open fenced block or HTML block, if it does.
fn Reader.continues_verbatim(edit self, line: Line) -> Bool {
  match @leaf {
    :fence(fence) => if fence.is_closed_by(line) { @leaf = :nothing }
    :html(:markup) if line.is_blank() => return false
    :html(_) => @add_text(line)
    else => return false
  }

  true
}

fn Reader.continue_paragraph(edit self, line: Line) {
  @add_text(line)
  if @deep_fence is some(fence) {
    if fence.is_closed_by(line, margin: code_indent) { @deep_fence = none }
  } else if Fence.opened_by(line.text()) is some(fence) {
    @deep_fence = Fence { ..fence, deepest: line.indent() - 1 }
  }
}

// Extends the last text to the end of this line.
fn Reader.add_text(edit self, line: Line) {
  @blocks.texts[@blocks.texts.size - 1].end = line.span().end
  if line.text().starts_with("|") { @blocks.rows.push(line.span()) }
  if @leaf is :html(block) {
    @blocks.html[@blocks.html.size - 1].end = line.span().end
    if block.is_closed_by(line.text()) { @leaf = :nothing }
  }
}

fn Reader.open(edit self, container: Container, edit line: Line) {
  match container {
    :quote => {
      @quotes.push(@containers.size)
      line.enter_quote()
    }
    :item(width) => {
      line.pass(line.bullet_size() else panic("an item has a bullet"))
      line.margin += width
    }
    :indented_code => {
      @code = @code else @containers.size
      line.margin += code_indent
    }
  }

  @containers.push(container)
}

fn Reader.close_to(edit self, depth: Size) {
  @containers.truncate(depth)
  @quotes.truncate(@quotes.partition_point(quote => quote < depth))
  if @code is some(code) and code >= depth { @code = none }
  (@leaf, @is_item_empty) = (:nothing, false)
}

// What's left of a line, which ends where `page` does. Its text begins at `at`, in `column`, and
// its containers have taken the columns up to `margin`. From `rule_start` on, it has only blanks
// and one kind of mark.
data Line { page: [u8], at: Size, rule_start: Size, column: Size = 0, margin: Size = 0 }

fn Line.new(page: [u8], start: Size) -> Line {
  mark = page[start..].trim_end().last()
  last_other = page[start..].find_last_where(byte => byte != mark and byte is not ' ' | '\t')
  var line = Line { page, at: start, rule_start: start + (last_other.map(at => at + 1) else 0) }
  line.pass(0)
  line
}

fn Line.text(self) -> [u8] { @page[@at..] }
fn Line.span(self) -> Span { Span { start: @at, end: @page.size } }
fn Line.is_blank(self) -> Bool { @at == @page.size }
fn Line.indent(self) -> Int { @column - @margin }

// Moves past a mark of this size, and the blanks after it.
fn Line.pass(edit self, size: Size) {
  @at += size
  @column += size
  while @page.get(@at) is some(byte) and byte is ' ' | '\t' {
    @at += 1
    @column += if byte == '\t' { 4 - @column % 4 } else { 1 }
  }
}

// One column of blanks after the `>` belongs to it.
fn Line.enter_quote(edit self) {
  end = @column + 1
  @pass(1)
  @margin = min(end + 1, @column)
}

// A blank line, a rule and a heading's underline are each the leaf `nothing`.
type Opening = container(Container) | leaf(Leaf) | heading

// Returns the block that begins here. `is_inside` says that the line is in all open containers.
fn Line.opening(self, is_in_paragraph: Bool, is_inside: Bool) -> Opening {
  (text, interrupts) = (@text(), is_in_paragraph and is_inside)
  if text.is_empty() { return :leaf(:nothing) }
  if @indent() >= code_indent {
    return if is_in_paragraph { :leaf(:paragraph) } else { :container(:indented_code) }
  }

  if text[0] == '>' { return :container(:quote) }
  if run_size(text, '#') is 1..=6 and ends_word(text, run_size(text, '#')) { return :heading }
  if Fence.opened_by(text) is some(fence) { return :leaf(:fence(fence)) }
  if HtmlBlock.opened_by(text, is_in_paragraph) is some(block) { return :leaf(:html(block)) }
  if @is_rule() or (interrupts and is_underline(text)) { return :leaf(:nothing) }
  if @item_width(interrupts) is some(width) { :container(:item(width)) } else { :leaf(:paragraph) }
}

fn Line.is_rule(self) -> Bool {
  mark = @page[@at]
  @at >= @rule_start and mark is '-' | '*' | '_' and @text().count(byte => byte == mark) >= 3
}

fn is_underline(text: [u8]) -> Bool {
  text[0] is '=' | '-' and run_size(text, text[0]) == text.trim_end().size
}

// Only an item with text, and with no number but 1, can interrupt a paragraph.
fn Line.item_width(self, interrupts: Bool) -> Size? {
  size = try @bullet_size()
  var rest = copy self
  rest.pass(size)
  if interrupts and (rest.is_blank() or (@text().span(digits).parse_digits(10) else 1) != 1) {
    return none
  }

  gap = rest.column - @column - size
  @indent() + size + if rest.is_blank() or gap > code_indent { 1 } else { gap }
}

fn Line.bullet_size(self) -> Size? {
  text = @text()
  number = text.span(digits).size
  sign = try text.get(number)
  is_bullet = if number == 0 { sign is '-' | '+' | '*' } else { number <= 9 and sign is '.' | ')' }
  if is_bullet and ends_word(text, number + 1) { number + 1 } else { none }
}

fn ends_word(text: [u8], at: Int) -> Bool { text.get(at) is none | some(' ' | '\t') }

// `marks` is how many of `mark` opened the block, and `deepest` is how far in they may close it.
data Fence { mark: u8, marks: Size, deepest: Int = code_indent - 1 }

fn Fence.opened_by(text: [u8]) -> Fence? {
  mark = try text.first()
  if mark is not '`' | '~' { return none }
  marks = run_size(text, mark)
  is_code_span = mark == '`' and text[marks..].has('`')
  if marks < 3 or is_code_span { none } else { Fence { mark, marks } }
}

fn Fence.is_closed_by(self, line: Line, margin: Size = 0) -> Bool {
  text = line.text().trim_end()
  run_size(text, @mark) == text.size and text.size >= @marks and line.indent() - margin <= @deepest
}
