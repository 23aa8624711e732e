// Reads the title of a page of the original.
import html
import system
import ./chars { line_ends }
import ./formats

// Spacing doesn't count, and a blank title is none.
pub fn of(path: Str, contents: [u8]) -> Text? {
  page = system.decode_file_name(contents)  // This keeps apart the bytes that aren't UTF-8.
  written = match try formats.of(path) {
    :markdown => try first_heading(page)
    :html => try title_element(page)
  }

  if written.is_blank() { none } else { written.words().list().join(" ") }
}

fn first_heading(page: Str) -> Text? {
  for line in page.trim_prefix("\u{feff}").split_in(line_ends) {
    if line.strip_prefix("# ") is some(rest) { return rest }
  }

  none
}

fn title_element(page: Str) -> Text? {
  var is_in_title = false
  for token in html.tokenizer(page) {
    if is_in_title {
      return if token is :text(text) { text } else { none }
    }

    is_in_title = token is :start(tag) and tag.name == "title"
  }

  none
}
