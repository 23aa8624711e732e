import ./samples { manual }

// After a job from `before` to `after`, is one from `next_before` to `next_after` refused?
fn is_refused(before: Str, after: Str, next_before: Str, next_after: Str) -> Bool {
  last = departures(tracing.learn(manual(before), manual(after)), manual(before), manual(after))
  is_stale(last, manual(next_before), tracing.learn(manual(next_before), manual(next_after)))
}

test "the last BEFORE is known through stray files, losses and edits" {
  before = each("1=AB 2=CD", "1=AB 2=CD stray=S", "2=CD", "1=ABY 2=CDZ")
  after = each("2=AB 3=CD", "2=AB 3=CD stray=S", "2=ABY 3=CDZ")
  expect is_refused("1=AB 2=CD", "2=AB 3=CD", before, after)
}

test "the last BEFORE is known whatever the new AFTER is" {
  expect is_refused("1=A 2=B", "2=A 3=B", "1=A 2=B stray=S", "x=A y=B")
}

test "a page that was split or merged has left too" {
  expect is_refused("a=AB", "a=A x=B", "a=AB stray=S", "a=A x=B")
  expect is_refused("a=AB b=C", "a=ABC", "a=AB b=C stray=S", "a=ABC")
}

test "a dropped page is known, and so is an edited one if its path has a new page" {
  expect is_refused("a=A b=B", "a=A", "a=A b=B stray=S", each("a=A", "x=A b=B"))
  expect is_refused("a=A b=B", "b=A", "x=A b=BZ", "x=A")
}

test "a stray file may be dropped again and again, unless it's the very same" {
  expect not is_refused("a=A stray=S", "x=A", "x=A stray=T", "y=A")
  expect is_refused("a=A stray=S", "x=A", "x=A stray=S", "y=A")
}

test "the last AFTER is accepted, even with stray files and edits" {
  before = each("2=AB 3=CD", "2=AB 3=CD stray=S", "2=ABY 3=CDZ")
  expect not is_refused("1=AB 2=CD stray=R", "2=AB 3=CD", before, "x=AB y=CD")
}

test "names that aren't UTF-8 are in byte order too" {
  (latin, wide) = (system.decode_file_name([0xa1]), "é")
  expect left_behind(manual("{wide}=A {latin}=B"), manual(""), [wide, latin]) == latin
}

test "the authors may make the same moves again" {
  expect not is_refused("a=A b=B", "a=B b=A", "a=B b=A stray=S", "a=A b=B")
}
