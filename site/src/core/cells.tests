fn texts(text: Str, separator: Separator) -> List<List<Text>> {
  lines = read(text, separator)
  expect lines.all(line => line.flaw is none)
  lines.map(line => line.cells.map(cell => cell.text()))
}

test "only the chosen separator parts the cells" {
  line = "a,b;c\td  e"
  expect texts(line, :tabs) == [["a,b;c", "d  e"]]
  expect texts(line, :commas) == [["a", "b;c\td  e"]]
  expect texts(line, :semicolons) == [["a,b", "c\td  e"]]
  expect texts(line, :spaces) == [["a,b;c\td", "e"]]
}

test "an empty cell counts, even at either end, but spaces around a cell don't" {
  expect texts("\ta\t\t b \t", :tabs) == [["", "a", "", "b", ""]]
  expect texts(`, "a, b" ,`, :commas) == [["", "a, b", ""]]
  expect texts("  a \"\"\u{a0}\"b c\"  ", :spaces) == [["a", "", "b c"]]
}

test "blank lines are skipped, and the others keep their numbers" {
  text = "\u{feff}a\r\n\r\n \t\r\n# b\rc\n"
  expect texts(text, :tabs) == [["a"], ["# b"], ["c"]]
  expect read(text, :tabs).map(line => line.whole.line) == [1, 4, 5]
  expect read(text, :tabs, most_lines: 2).map(line => line.whole.line) == [1, 4]
}

test "a quotation mark that can't move the end of a cell is just a character" {
  expect texts(`6" nail,"Grey" fever,"a ""b"", c",d""`, :commas)
    == [[`6" nail`, `"Grey" fever`, `a "b", c`, `d""`]]
}

test "a quotation mark that leaves a doubt is a flaw of its own line" {
  (line, flaw) = each((`a,"b`, Flaw.unclosed), (`a,"b""`, :unclosed), (`"a,b" c,d`, :overrun))
  expect read("{line}\ne,f", :commas).map(each => each.flaw) == [some(flaw), none]
}

const pieces: List<Text> = ["a", "é", " ", "\t", ",", ";", "\"", "#", "->"]

test "any quoted cells read back as they were written" (
  drawn: List<List<u8>>,
  separator: Separator,
) {
  if drawn.is_empty() { return }
  cells = drawn.map(cell => cell.map(number => pieces[Int(number) % pieces.size]).join(""))
  line = cells.map(cell => "\"{cell.replace("\"", "\"\"")}\"").join("{Char(separator.byte)}")
  expect texts(line, separator) == [cells]
}

test "in any line, each cell is where it says it is" (drawn: List<u8>, separator: Separator) {
  text = drawn.map(number => pieces[Int(number) % pieces.size]).join("")
  for line in read(text, separator) {
    expect line.cells.all(cell => text[cell.start..].starts_with(cell.inside))
  }
}
