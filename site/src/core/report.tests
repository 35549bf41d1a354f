import ./helpers

const list = "K2, K5, K6"

fn decided(walk: Crosswalk) -> Conversion {
  helpers.converted(walk, list, [
    Decision { ..helpers.decision(walk, list, "N6", :include), reason: "=Same illness" },
    Decision { ..helpers.decision(walk, list, "N5", :include), reason: " Safer " },
    helpers.decision(walk, list, "N3", :leave_out),
  ])
}

test "the document has both lists, the decisions and every change" {
  walk = helpers.crosswalk()
  expect to_text(Rule { id: 1, name: "Fevers", list }, "N2\nN5", walk, decided(walk)) == """
    Change report: Fevers

    Old list
      K2, K5, K6

    New list
      N2
      N5

    Decisions
      Left out N3 Right fever
        from listed K2 Split fever
      Included N5 Any fever
        from listed K5 True fever
        from excluded L1 False fever
        Reason: Safer
      Included N6 Novel fever
        Reason: =Same illness

    No successor (1)
      K6 Forgotten fever

    Partly lost (1)
      K2 Split fever -> N2, N3 (left out)

    Now caught too (1)
      L1 False fever -> N5

    Added new code (1)
      N6 Novel fever

    Carried over (1)
      K5 True fever -> N5

    No successor, not on the list (1)
      L3 Forgotten chill

    """
}

test "the spreadsheet has the same rows, and no formulas" {
  walk = helpers.crosswalk()
  text = to_csv(rows(walk, decided(walk)))
  expect text.starts_with("\u{feff}")
  expect text.lines() == [
    "Change,Code,Label,Successors,Reason",
    "No successor,K6,Forgotten fever,,",
    `Partly lost,K2,Split fever,"N2, N3 (left out)",`,
    "Now caught too,L1,False fever,N5,N5: Safer",
    `"Added new code","N6","Novel fever","","'=Same illness"`,
    "Carried over,K5,True fever,N5,N5: Safer",
    `"No successor, not on the list",L3,Forgotten chill,,`,
  ]
}

test "a code that a spreadsheet would turn into a number or a date is marked as text" {
  walk = helpers.crosswalk("010.10\n5-12", "1E5\n007", "010.10 1E5\n5-12 007")
  expect to_csv(rows(walk, helpers.converted(walk, "*"))).lines()[1..]
    == [`"Carried over","'010.10","","'1E5",""`, `"Carried over","'5-12","","'007",""`]
}
