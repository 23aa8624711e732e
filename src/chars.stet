// The kinds of character that the page readers share.

pub const whitespace = ascii_set(" \t\r\n\u{c}")
pub const line_ends = ascii_set("\r\n")

// These make up a URL's scheme, as in "https".
pub const scheme_chars = ascii_set_where(c => c.is_letter() or c.is_digit() or c is '+' | '-' | '.')

// In Markdown, a backslash can escape these.
pub const punctuation = ascii_set_where(c => c is '!'..='/' | ':'..='@' | '['..='`' | '{'..='~')

// Returns how many times `mark` is repeated at the start of the text.
pub fn run_size(text: [u8], mark: u8) -> Size {
  text.find_where(byte => byte != mark) else text.size
}
