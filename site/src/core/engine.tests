fn caught(list: Str) -> Text {
  engine = Engine(list)
  ["K1.0", "K1.1", "K10", "K2", "k2", "Z"].filter(code => engine.catches(code)).join(" ")
}

test "a plain term has to equal the code, and a star stands for any ending" {
  expect caught("K1\nK2") == "K2"
  expect caught("K1*") == "K1.0 K1.1 K10"
  expect caught("K2*\nZ") == "K2 Z"
  expect caught("") == ""
}

test "exceptions come out of their own line alone" {
  expect caught("K* except K1*") == "K2"
  expect caught("K* except K1, K2") == "K1.0 K1.1 K10"
  expect caught("K* except K1*\nK10") == "K10 K2"
  expect caught("K* except K1*\nK* except K1.0, K2") == "K1.1 K10 K2"
}

test "comments catch nothing" { expect caught("# Z\nK2  # K* except K2") == "K2" }
