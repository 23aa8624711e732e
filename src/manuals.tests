import ./samples { manual }

test "identical files share one content" {
  sample = manual("a=A b=B c=A")
  expect sample.contents.size == 2 and sample.paths() == ["a", "c", "b"]
}

test "a version's digest covers both names and contents" {
  digest = manual("a=A b=B").digest()
  expect manual("a=A b=B").digest() == digest
  expect manual(each("a=B b=A", "a=A c=B", "a=A b=C", "a=A")).digest() != digest
}
