import ./helpers

test "where a file holds both answers to a question, the author can still choose either" {
  walk = helpers.crosswalk()
  both = Choice.all.map(choice => helpers.decision(walk, "K", "N5", choice))
  for wanted in both {
    var rule = Rule { id: 1, decisions: both }
    rule.decide(wanted.question, wanted.choice)
    expect helpers.converted(walk, "K", rule.decisions).decisions.values() == [wanted]
  }
}

test "making the same choice again keeps its reason" {
  made = Decision { ..helpers.decision(helpers.crosswalk(), "K", "N5", :include), reason: "Safer" }
  var rule = Rule { id: 1, decisions: [made] }
  rule.decide(made.question, :include)
  expect rule.decisions == [made]
}
