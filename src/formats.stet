// Which files are pages, and how they're written. That goes by their names alone.

pub type Format = markdown | html

// Returns none for a file that isn't a page.
pub fn of(path: Str) -> Format? {
  if path.ends_with(".md") { :markdown } else if path.ends_with(".html") { :html } else { none }
}
