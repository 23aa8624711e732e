// Cuts a Markdown page into the stretches of text that a link or a code span can't reach out of,
// and leaves out its fenced blocks. The blocks are CommonMark's, but indented code is read too.
import ../chars { line_ends }
import ../spans { Span }
import ./fences { DeepFence, Fence }
import ./lines { Line, code_indent }
import ./openings { Container, Leaf, Opening }

const byte_order_mark = "\u{feff}"

pub data Blocks {
  // The page with a space for each `>` of a block quote, so that a span is the same in both.
  page: List<u8>,
  // Each paragraph, heading and block of HTML, without the margin of its first line.
  texts: List<Span> = [],
  // Those of the texts that are HTML.
  html: List<Span> = [],
  // Those of the texts' lines that may be a table's.
  rows: List<Span> = [],
}

pub fn Blocks.new(page: [u8]) -> Blocks {
  var reader = Reader { blocks: Blocks { page } }
  var start = if page.starts_with(byte_order_mark) { byte_order_mark.size } else { 0 }
  while start < page.size {
    end = start + page[start..].find_in_or_end(line_ends)
    reader.read_line(Line(page[..end], start))
    start = end + if page[end..].starts_with("\r\n") { 2 } else { 1 }
  }

  reader.blocks
}

// The open blocks, outermost first. `quotes` and `code` are positions in `containers`: each
// quote's, and the first indented code's.
type Reader {
  blocks: Blocks,
  containers: List<Container> = [],
  quotes: List<Size> = [],
  code: Size? = none,
  is_item_empty: Bool = false,
  leaf: Leaf = :nothing,
  deep_fence: DeepFence = DeepFence(),
}

fn Reader.read_line(edit self, take line: Line) {
  depth = @enter_containers(edit line)
  is_inside = depth == @containers.size
  if is_inside and @continues_verbatim(line) { return }

  // A paragraph can go on without its quotes and items, but not outside of indented code.
  is_in_paragraph = @leaf is :paragraph and not (@code is some(code) and code >= depth)
  opening = Opening.at(line, is_in_paragraph, is_inside)
  if is_in_paragraph and opening is :leaf(:paragraph) {
    @deep_fence.watch(line)
    return @add_text(line)
  }

  @close_to(depth)
  if not line.is_blank() { @open_blocks(line, opening) }
}

// Opens the containers that a line begins with, and then its leaf.
fn Reader.open_blocks(edit self, take line: Line, first: Opening) {
  unclosed = @deep_fence.hand_over()
  var opening = first
  while opening is :container(container) {
    @open(container, edit line)
    if container is :indented_code and unclosed is some(fence) { return @skip_fenced(line, fence) }
    opening = Opening.at(line, false, false)
  }

  @is_item_empty = line.is_blank() and @containers.last() is some(:item(_))
  if opening is :leaf(leaf) { @leaf = leaf }
  if opening is :heading | :leaf(:paragraph | :html(_)) {
    @blocks.texts.push(line.span())
    if @leaf is :html(_) { @blocks.html.push(line.span()) }
    @add_text(line)
  }
}

// Returns how many of the open containers the line is in, and moves past their margins.
fn Reader.enter_containers(edit self, edit line: Line) -> Size {
  var quotes = 0
  for depth in 0..@containers.size {
    // Items may be nested deeply, so a blank line doesn't visit them.
    if line.is_blank() {
      return @quotes.get(quotes) else @containers.size - Int(@is_item_empty)
    }

    match @containers[depth] {
      :quote if line.indent() < code_indent and line.text().starts_with(">") => {
        @blocks.page[line.at] = ' '
        line.enter_quote()
        quotes += 1
      }
      :item(width) if line.indent() >= width => line.margin += width
      :indented_code if line.indent() >= code_indent => line.margin += code_indent
      else => return depth
    }
  }

  @containers.size
}

// Takes a line that belongs to the open fenced block or HTML block, if it does.
fn Reader.continues_verbatim(edit self, line: Line) -> Bool {
  match @leaf {
    :fence(fence) => @skip_fenced(line, fence)
    :html(:markup) if line.is_blank() => return false
    :html(_) => @add_text(line)
    else => return false
  }

  true
}

fn Reader.skip_fenced(edit self, line: Line, fence: Fence) {
  @leaf = if fence.is_closed_by(line) { :nothing } else { :fence(fence) }
}

// Extends the last text to the end of this line.
fn Reader.add_text(edit self, line: Line) {
  @blocks.texts[@blocks.texts.size - 1].end = line.span().end
  if line.text().starts_with("|") { @blocks.rows.push(line.span()) }
  if @leaf is :html(block) {
    @blocks.html[@blocks.html.size - 1].end = line.span().end
    if block.is_closed_by(line.text()) { @leaf = :nothing }
  }
}

fn Reader.open(edit self, container: Container, edit line: Line) {
  match container {
    :quote => {
      @quotes.push(@containers.size)
      line.enter_quote()
    }
    :item(width) => {
      line.pass(openings.bullet_size(line) else panic("an item has a bullet"))
      line.margin += width
    }
    :indented_code => {
      @code = @code else @containers.size
      line.margin += code_indent
    }
  }

  @containers.push(container)
}

fn Reader.close_to(edit self, depth: Size) {
  @containers.truncate(depth)
  @quotes.truncate(@quotes.partition_point(quote => quote < depth))
  if @code is some(code) and code >= depth { @code = none }
  (@leaf, @is_item_empty) = (:nothing, false)
}
