test "lines are found whatever ends them" {
  expect lines("\u{feff}a\r\nb\rc\n\nd\u{a0}e") == ["a", "b", "c", "", "d  e"]
}

test "a word knows where it is, and a comment has none" {
  expect words(" K1,, K2.0 # K3", 7, ascii_set(" ,")) == [
    Word { text: "K1", line: 7, start: 1, end: 3 },
    Word { text: "K2.0", line: 7, start: 6, end: 10 },
  ]
}

test indent {
  "K1"               => 0
  " \u{a0}K1 \u{a0}" => 2
  " \t K1"           => 5
  " , K1"            => 1
}
