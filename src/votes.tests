expect majority([]) is none
expect majority([:folder("a")]) == "a"
expect majority([:folder("a"), :folder("b"), :folder("a")]) == "a"

test "a tie or a mere plurality isn't a clear majority" {
  expect majority([:folder("a"), :folder("b")]) is none
  expect majority([:folder("b"), :folder("c"), :folder("a"), :folder("a")]) is none
}

test "neighbors that went several ways count against every folder" {
  expect majority([:folder("a"), :several]) is none
  expect majority([:several, :several, :folder("a")]) is none
}
