// Small manuals for tests.
import ./fingerprints
import ./manuals { Manual }
import ./titles

// Each letter stands for a paragraph of twenty words that no other paragraph has.
pub fn prose(letters: Str) -> Text {
  var text = ""
  for letter in letters.chars {
    for word in 0..20 { text.add("p{Int(letter)}w{word} ") }
  }

  text
}

// Returns the letter of a paragraph, counting from "A".
pub fn paragraph(number: Int) -> Text { "{Char(u8(Int('A') + number))}" }

// A path and its contents.
pub type File = (Text, Text)

// Each word is a file and the letters of its paragraphs, as in "guide/intro=ABC".
pub fn pages(files: Str) -> List<File> {
  files.words().map(word => {
    (path, some(letters)) = word.cut('=') else panic("a file has an =")
    ("{path}", prose(letters))
  })
}

// Writes each path and its letters as `pages` reads them.
pub fn listing(tree: Map<Text, Text>) -> Text {
  tree.map((path, text) => "{path}={text}").join(" ")
}

pub fn manual(files: Str) -> Manual { manual_of(pages(files)) }

pub fn manual_of(files: [File]) -> Manual {
  var made = Manual.new()
  for (path, text) in files { made.add(path, fingerprints.of(text), titles.of(path, text)) }
  made
}

// Returns a line such as "install1 install2 install3".
pub fn words(stem: Str, last: Size, first: Size = 1) -> Text {
  List.filled_by(last + 1 - first, i => "{stem}{first + i}").join(" ") + "\n"
}
