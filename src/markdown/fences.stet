// The lines of backticks or tildes that open and close a block of code.
import ../chars { run_size }
import ./lines { Line, code_indent }

// `marks` is how many of `mark` opened the block. The line that closes it may be indented by up to
// three columns more than `indent`.
pub type Fence { mark: u8, marks: Size, indent: Int = 0 }

pub fn Fence.opened_by(text: [u8]) -> Fence? {
  mark = try text.first()
  if mark is not '`' | '~' { return none }
  marks = run_size(text, mark)
  is_code_span = mark == '`' and text[marks..].has('`')
  if marks < 3 or is_code_span { none } else { Fence { mark, marks } }
}

pub fn Fence.is_closed_by(self, line: Line) -> Bool {
  text = line.text().trim_end()
  run_size(text, @mark) == text.size
    and text.size >= @marks
    and line.indent() < @indent + code_indent
}

// A fence that's indented too far to interrupt a paragraph. It's only text to CommonMark, but other
// dialects take it for a fence, as under "!!! note". After a blank line the rest of its block is
// indented code, and there its closing line mustn't be taken to open another.
pub type DeepFence { open: Fence? }

pub fn DeepFence.new() -> DeepFence { DeepFence { open: none } }

// Takes each line of a paragraph but the first.
pub fn DeepFence.watch(edit self, line: Line) {
  if @open is some(fence) {
    if fence.is_closed_by(line) { @open = none }
  } else if Fence.opened_by(line.text()) is some(fence) {
    @open = Fence { ..fence, indent: line.indent() }
  }
}

// Forgets the fence that the last paragraph left open, and returns it as indented code sees it.
pub fn DeepFence.hand_over(edit self) -> Fence? {
  fence = try @open.take()
  Fence { ..fence, indent: fence.indent - code_indent }
}
