test "each three words in a row make a phrase" {
  expect of("one two").phrases.is_empty()
  expect of("one two three four").phrases.size == 2
  expect of("la la la la la").phrases.size == 1
  expect of("one two three").phrases != of("three two one").phrases
}

test "rewrapping and markup change the digest, but not the phrases" {
  plain = of("Install the program first.")
  marked = of("# install\r\nthe *program*   first")
  expect plain.digest != marked.digest and plain.phrases == marked.phrases
}

test "text in other scripts has phrases too" {
  expect of("один два три").phrases.size == 1
  expect of("安装这个程序").phrases.size == 4
}

test "a binary file is known only by its digest" {
  expect of(concat(["one two three four", [0]])).phrases.is_empty()
  expect of("").digest == empty_digest
}

test "it doesn't matter where the pieces are cut" (pieces: List<List<u8>>) {
  var fingerprinter = Fingerprinter.new(), whole = List<u8>()
  for piece in pieces {
    fingerprinter.add(piece)
    whole.extend(piece)
  }

  expect fingerprinter.finish() == of(whole)
}
