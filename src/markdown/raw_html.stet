// Tells what CommonMark takes for HTML, or for an autolink, in a Markdown page.
import ../chars { scheme_chars, whitespace }

const tag_name_chars = ascii_set_where(c => c.is_letter() or c.is_digit() or c == '-')

const attribute_chars =
  ascii_set_where(c => c.is_letter() or c.is_digit() or c is '_' | ':' | '.' | '-')

const strict_value_ends = ascii_set(" \t\r\n\u{c}\"'=<>`")
const autolink_ends = ascii_set_where(c => c <= ' ' or c is '<' | '>' | 0x7f)

const mailbox_chars =
  ascii_set_where(c => c.is_letter() or c.is_digit() or ".!#$%&'*+/=?^_`\{|}~-".has(c))

const verbatim_names: List<Text> = ["pre", "script", "style", "textarea"]

const block_names: List<Text> = """
  address article aside base basefont blockquote body caption center col colgroup dd details dialog
  dir div dl dt fieldset figcaption figure footer form frame frameset h1 h2 h3 h4 h5 h6 head header
  hr html iframe legend li link main menu menuitem nav noframes ol optgroup option p param search
  section summary table tbody td tfoot th thead title tr track ul
  """.words()
  .map(name => "{name}")

// HTML that runs to its closing mark, whatever is in it.
pub table Enclosure | closing: Str {
  comment           | "-->"
  cdata             | "]]>"
  instruction       | "?>"
  declaration       | ">"
}

pub fn Enclosure.opened_by(text: [u8]) -> Enclosure? {
  if text.starts_with("<!--") { return :comment }
  if text.starts_with("<![CDATA[") { return :cdata }
  if text.starts_with("<?") { return :instruction }
  if text is ['<', '!', letter, ..] and letter.is_letter() { :declaration } else { none }
}

// A block of ordinary `markup` ends before a blank line, and the others at a closing mark.
pub type HtmlBlock = markup | verbatim | enclosed(Enclosure)

pub fn HtmlBlock.opened_by(line: [u8], is_in_paragraph: Bool) -> HtmlBlock? {
  if not line.starts_with("<") { return none }
  if Enclosure.opened_by(line) is some(enclosure) { return :enclosed(enclosure) }

  is_closing = line.starts_with("</")
  named = line[1 + Int(is_closing)..]
  name = named.span(tag_name_chars)
  rest = named[name.size..]
  ends_name = rest.first() is none | some(' ' | '\t' | '>')
  if ends_name and not is_closing and is_among(name, verbatim_names) { return :verbatim }
  if (ends_name or rest.starts_with("/>")) and is_among(name, block_names) { return :markup }

  // Any other tag has to be alone on its line, and can't interrupt a paragraph.
  if not is_in_paragraph and strict_tag_end(line, 0) == line.trim_end().size {
    :markup
  } else {
    none
  }
}

pub fn HtmlBlock.is_closed_by(self, line: [u8]) -> Bool {
  match self {
    :markup => false
    :verbatim => verbatim_names.any(name => line.lower_ascii().contains("</{name}>"))
    :enclosed(enclosure) => line.contains(enclosure.closing)
  }
}

fn is_among(name: [u8], names: [Text]) -> Bool {
  names.any(other => name.equals_no_case_ascii(other))
}

// Returns where the tag whose `<` is at `start` ends, if it's well formed. Unlike `tags.read_tag`,
// this has to be as strict as CommonMark, since a tag hides the Markdown inside it.
pub fn strict_tag_end(text: [u8], start: Size) -> Size? {
  is_closing = text.get(start + 1) == '/'
  var at = start + 1 + Int(is_closing)
  if not (try text.get(at)).is_letter() { return none }

  at = text.skip(at, tag_name_chars)
  while not is_closing and attribute_end(text, at) is some(end) { at = end }
  at = text.skip(at, whitespace)
  if not is_closing and text.get(at) == '/' { at += 1 }
  if text.get(at) == '>' { at + 1 } else { none }
}

// An attribute begins with whitespace.
fn attribute_end(text: [u8], start: Size) -> Size? {
  name_start = text.skip(start, whitespace)
  first = try text.get(name_start)
  if name_start == start or not (first.is_letter() or first is '_' | ':') { return none }

  name_end = text.skip(name_start, attribute_chars)
  sign = text.skip(name_end, whitespace)
  if text.get(sign) != '=' { return name_end }

  value = text.skip(sign + 1, whitespace)
  quote = try text.get(value)
  if quote is '"' | '\'' { return value + 2 + (try text[value + 1..].find(quote)) }
  size = text[value..].find_in_or_end(strict_value_ends)
  if size > 0 { value + size } else { none }
}

// Returns where the URL or e-mail address whose `<` is at `start` ends.
pub fn autolink_end(text: [u8], start: Size) -> Size? {
  end = start + 1 + try text[start + 1..].find_in(autolink_ends)
  address = text[start + 1..end]
  if text[end] == '>' and (is_url(address) or is_email(address)) { end + 1 } else { none }
}

fn is_url(address: [u8]) -> Bool {
  size = address.span(scheme_chars).size
  2 <= size <= 32 and address[0].is_letter() and address.get(size) == ':'
}

fn is_email(address: [u8]) -> Bool {
  (mailbox, some(host)) = address.cut('@') else return false
  is_made_of(mailbox, mailbox_chars) and host.split('.').all(label => {
    is_made_of(label, tag_name_chars) and label.size <= 63 and label.trim_chars("-") == label
  })
}

fn is_made_of(text: [u8], chars: AsciiSet) -> Bool { 0 < text.span(chars).size == text.size }
