import test_tabs { css, open_tab }
import ./helpers { open_stage, paste_over, status }

with test_tabs

test "each blend says what either choice would cost" {
  tab = open_tab("/")
  open_stage(tab, :decide)
  expect tab.count(css(".option input:checked")) == 0
  expect tab.texts(css(".option small")) == [
    "The rule widens, and also catches “Lantern fever, suspected”.",
    "The rule narrows, and misses “Lantern fever, early”.",
    "The rule widens, and also catches some cases of “Fever after surgery”.",
    "The rule narrows, and misses some cases of “Ember sickness, severe”.",
    "The rule widens, and also catches “Glass lung from dust, acute”.",
    "The rule narrows, and misses “Glass lung from lantern fever”.",
  ]
  expect tab.texts(css(".orphans li")) == ["FV12.2 Millers’ ember sickness"]
  expect tab.texts(css(".optional .code")) == ["4F1.G", "4F1.C", "4F1.D", "4F3.B"]
}

test "a decision is drawn, saved, changed and taken back" {
  tab = open_tab("/")
  open_stage(tab, :decide)
  expect status(tab, :decide) == "3 blends waiting"
  tab.double_click("Include 4F1.A")
  tab.type("Reason for 4F1.A", "Safer to isolate")
  expect tab.texts(css(".code-card.tone-gained b")) == ["4F1.A"]

  tab.reload()
  open_stage(tab, :decide)
  expect status(tab, :decide) == "2 blends waiting" and tab.is_checked("Include 4F1.A")
  expect tab.value("Reason for 4F1.A") == "Safer to isolate"

  tab.click("Leave out 4F1.A")
  expect tab.value("Reason for 4F1.A") == ""
  expect tab.texts(css(".code-card.tone-lost b")) == ["FV10.0"]

  tab.click("Take back the decision on 4F1.A")
  expect status(tab, :decide) == "3 blends waiting" and tab.count(css(".option input:checked")) == 0
}

test "a blend that the list has turned around is asked about again" {
  tab = open_tab("/")
  open_stage(tab, :decide)
  tab.click("Include 4F1.A")
  open_stage(tab, :paste)
  tab.type("Code list", "FV10.8")
  open_stage(tab, :decide)
  expect status(tab, :decide) == "1 blend waiting" and not tab.is_checked("Include 4F1.A")
  expect tab.is_visible("You decided on 4F1.A before, but what it stands for has changed since.")

  open_stage(tab, :paste)
  tab.type("Code list", "FV10.0")
  expect status(tab, :decide) == "None waiting"
}

test "two tabs can decide different blends" {
  (first, second) = (open_tab("/"), open_tab("/"))
  open_stage(first, :decide)
  open_stage(second, :decide)
  first.click("Include 4F1.A")
  second.click("Leave out 5T3")
  expect status(first, :decide) == "1 blend waiting" and second.is_checked("Include 4F1.A")
}

test "ticking an optional code back leaves no decision behind" {
  tab = open_tab("/")
  open_stage(tab, :decide)
  for code in ["4F1.G Lantern fever, drug-resistant", "4F1.D Lantern fever with blisters"] {
    was_checked = tab.is_checked(code)
    tab.click(code)
    expect tab.is_checked(code) != was_checked and tab.count(css(".reason")) == 1
    tab.click(code)
    expect tab.is_checked(code) == was_checked and tab.count(css(".reason")) == 0
  }
}

test "a list with no blends has nothing to decide" {
  tab = open_tab("/")
  tab.type("Code list", "FV11")
  open_stage(tab, :decide)
  expect tab.is_visible("Nothing to decide") and status(tab, :decide) == "None waiting"
}

test "a lapsed decision on an optional code is pointed out too" {
  tab = open_tab("/")
  open_stage(tab, :decide)
  tab.click("4F1.D Lantern fever with blisters")
  open_stage(tab, :paste)
  paste_over(tab, "New edition", tab.value("New edition").replace("blisters", "boils"))
  open_stage(tab, :decide)
  expect tab.is_checked("4F1.D Lantern fever with boils")
  expect tab.is_visible("You decided on 4F1.D before, but what it stands for has changed since.")
}

test "in a long run of blends, the first undecided one can be found again" {
  numbers = List.filled_by(40, number => number + 10)
  tab = open_tab("/")
  paste_over(tab, "Old edition", numbers.map(number => "A{number}\nX{number}").join("\n"))
  paste_over(tab, "New edition", numbers.map(number => "B{number}").join("\n"))
  paste_over(
    tab,
    "Link table",
    numbers.map(number => "A{number}, X{number} -> B{number}").join("\n"),
  )
  tab.type("Code list", "A*")
  open_stage(tab, :decide)
  for number in numbers[..12] {
    tab.click("Go to the first undecided")
    tab.click("Include B{number}")
  }

  expect tab.texts(css(".progress span")) == ["12 of 40 decided"]
  tab.click("Go to the first undecided")
  expect 0.0 <= tab.bounding_box(css(".blend[aria-label=B22]")).y <= 40.0
}

test "each blend has its own reason, and its wires show its own choice" {
  tab = open_tab("/")
  open_stage(tab, :decide)
  tab.click("Include 4F1.A")
  tab.click("Leave out 5T3")
  tab.type("Reason for 5T3", "Too broad")
  expect tab.value("Reason for 4F1.A") == ""
  expect tab.count(css("[aria-label='4F1.A'] .wire.from-excluded.tone-gained")) == 1
  expect tab.count(css("[aria-label='4F1.A'] .wire.tone-carried")) == 1
  expect tab.count(css("[aria-label='5T3'] .wire.from-excluded.tone-outside")) == 1
  expect tab.count(css("[aria-label='5T3'] .wire.tone-lost")) == 1

  // FV12.1 still has its other successor, so it isn't drawn as lost.
  expect tab.texts(css("[aria-label='5T3'] .code-card.tone-carried b")) == ["FV12.1"]
}
