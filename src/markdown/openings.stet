// Tells which kind of block a line begins, as CommonMark has it.
import ../chars { run_size }
import ./fences { Fence }
import ./lines { Line, code_indent }
import ./raw_html { HtmlBlock }

const digits = ascii_set("0123456789")

// An item's lines are indented by its `width`.
pub type Container = quote | item(width: Size) | indented_code
pub type Leaf = nothing | paragraph | fence(Fence) | html(HtmlBlock)

// A blank line, a rule and a heading's underline are each the leaf `nothing`.
pub type Opening = container(Container) | leaf(Leaf) | heading

// Returns the block that begins here. `is_inside` says that the line is in all open containers.
pub fn Opening.at(line: Line, is_in_paragraph: Bool, is_inside: Bool) -> Opening {
  (text, interrupts) = (line.text(), is_in_paragraph and is_inside)
  if text.is_empty() { return :leaf(:nothing) }
  if line.indent() >= code_indent {
    return if is_in_paragraph { :leaf(:paragraph) } else { :container(:indented_code) }
  }

  if text[0] == '>' { return :container(:quote) }
  if run_size(text, '#') is 1..=6 and ends_word(text, run_size(text, '#')) { return :heading }
  if Fence.opened_by(text) is some(fence) { return :leaf(:fence(fence)) }
  if HtmlBlock.opened_by(text, is_in_paragraph) is some(block) { return :leaf(:html(block)) }
  if is_rule(line) or (interrupts and is_underline(text)) { return :leaf(:nothing) }
  if item_width(line, interrupts) is some(width) {
    :container(:item(width))
  } else {
    :leaf(:paragraph)
  }
}

fn is_rule(line: Line) -> Bool {
  mark = line.page[line.at]
  line.at >= line.rule_start
    and mark is '-' | '*' | '_'
    and line.text().count(byte => byte == mark) >= 3
}

fn is_underline(text: [u8]) -> Bool {
  text[0] is '=' | '-' and run_size(text, text[0]) == text.trim_end().size
}

// Only an item with text, and with no number but 1, can interrupt a paragraph.
fn item_width(line: Line, interrupts: Bool) -> Size? {
  size = try bullet_size(line)
  var rest = copy line
  rest.pass(size)
  if interrupts and (rest.is_blank() or (line.text().span(digits).parse_digits(10) else 1) != 1) {
    return none
  }

  gap = rest.column - line.column - size
  line.indent() + size + if rest.is_blank() or gap > code_indent { 1 } else { gap }
}

pub fn bullet_size(line: Line) -> Size? {
  text = line.text()
  number = text.span(digits).size
  sign = try text.get(number)
  is_bullet = if number == 0 { sign is '-' | '+' | '*' } else { number <= 9 and sign is '.' | ')' }
  if is_bullet and ends_word(text, number + 1) { number + 1 } else { none }
}

fn ends_word(text: [u8], at: Int) -> Bool { text.get(at) is none | some(' ' | '\t') }
