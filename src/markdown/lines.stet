// A line of Markdown, as the margins of its quotes and list items are taken off it.
import ../spans { Span }

// A line that's indented this far begins no block but indented code.
pub const code_indent = 4

// What's left of a line, which ends where `page` does. Its text begins at `at`, in `column`, and
// its containers have taken the columns up to `margin`. From `rule_start` on, it has only blanks
// and one kind of mark.
pub data Line { page: [u8], at: Size, rule_start: Size, column: Size = 0, margin: Size = 0 }

pub fn Line.new(page: [u8], start: Size) -> Line {
  mark = page[start..].trim_end().last()
  last_other = page[start..].find_last_where(byte => byte != mark and byte is not ' ' | '\t')
  var line = Line { page, at: start, rule_start: start + (last_other.map(at => at + 1) else 0) }
  line.pass(0)
  line
}

pub fn Line.text(self) -> [u8] { @page[@at..] }
pub fn Line.span(self) -> Span { Span { start: @at, end: @page.size } }
pub fn Line.is_blank(self) -> Bool { @at == @page.size }
pub fn Line.indent(self) -> Int { @column - @margin }

// Moves past a mark of this size, and the blanks after it.
pub fn Line.pass(edit self, size: Size) {
  @at += size
  @column += size
  while @page.get(@at) is some(byte) and byte is ' ' | '\t' {
    @at += 1
    @column += if byte == '\t' { 4 - @column % 4 } else { 1 }
  }
}

// One column of blanks after the `>` belongs to it.
pub fn Line.enter_quote(edit self) {
  end = @column + 1
  @pass(1)
  @margin = min(end + 1, @column)
}
