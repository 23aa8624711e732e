import ./samples { manual }

// Returns the successors and the remains of the first old file.
fn kin(before: Str, after: Str) -> Text {
  first = study(manual(before), manual(after)).families[0]
  first.successors.join(" ") + match first.remains {
    :gone => ""
    :split(:clear(parts)) => "(split {parts.join(" ")})"
    :merged(into) => "(merged {into.join(" ")})"
    :split(:eroded(main, _)) => "(eroded {main.join(" ")})"
  }
}

test "exact copies are successors" {
  expect kin("a=A b=B", "x=B y=A") == "y"
  expect kin("a=A b=A", "x=A y=A") == "x y"
}

test "an edited page is a successor if it keeps half of the text" {
  expect kin("a=ABCD", "x=ZABDY") == "x"
  expect kin("a=ABCD", "x=AXYZ") == "(eroded x)"
  expect kin("a=ABCDEF", "x=AXYZ") == ""
}

test "a page is split if a fifth of it went to other pages" {
  expect kin("a=ABCD", "x=AB y=CD") == "(split x y)"
  expect kin("a=ABCD", "a=ABC y=D") == "(split a y)"
  expect kin("a=ABCD b=E", "a=ABC b=ED") == "(split a b)"
  expect kin("a=ABCDEFG", "1=A 2=B 3=C 4=D 5=E 6=F 7=G") == "(split 1 2 3 4 5 6 7)"
  expect kin("a=ABCDEFGH", "x=ABCDEFG y=H") == "x"
  expect kin("a=ABCDEFGH", "x=ABCDEFG y=HY z=HZ") == "x"
}

test "quoting a page doesn't split it" { expect kin("a=ABC", "x=ABCZ y=CY") == "x" }

test "deleting a paragraph that another page also had doesn't split it" {
  expect kin("a=ABCDEFG b=DEFGH", "a=ABC b=DEFGHZ") == "a"
}

test "of merged pages, only the one that gave the most has a successor" {
  expect kin("a=AB b=C", "x=ABC") == "x"
  expect kin("b=C a=AB", "x=ABC") == "(merged x)"
  expect kin("a=A b=B", "x=AB") == "(merged x)"
}

test "a long footer doesn't make a new page the successor of a dropped one" {
  expect kin("a=AFGH b=BFGH c=CFGH", "b=BFGH c=CFGH x=XFGH") == ""
}

test "pages that are nearly the same each find their own successor" {
  expect kin("a=ABCD b=ABCE", "x=ZABCE y=ZABCD") == "y"
  expect kin("a=ABC b=ABCE", "x=ZABCE y=ZABC") == "y(merged x y)"
}

test "a page that didn't change isn't the successor of a similar one" {
  expect kin("a=ABC b=ABCD", "b=ABCD") == ""
}

test "an exact copy outranks a similar page, unless that has the old path" {
  expect kin("a=ABC", "x=ABC y=ABCD") == "x"
  expect kin("a=ABC", "x=ABC a=ABCD") == "x a"
}
