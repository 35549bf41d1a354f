import test_tabs { css, open_tab }
import ./helpers { finish_example, open_stage }

with test_tabs

test "the table has every listed code, with the losses first" {
  tab = open_tab("/")
  finish_example(tab)
  expect tab.texts(css("td.code")).join(" ")
    == "FV12.2 BR20.2 FV12.1 FV10.8 FV10.0 FV10.1 FV10.2 FV10.3 FV10.4 FV11.0 FV11.1 FV11.2 FV12.0 BR21.2"
  expect tab.texts(css(".effect"))[..5]
    == ["No successor", "No longer caught", "Partly lost", "Now caught too", "Carried over"]
  expect tab.texts(css("tbody td:nth-child(4)"))[1..4]
    == ["6L1.A (left out)", "4F3.B, 5T3 (left out)", "4F1.A"]
  expect tab.texts(css("tbody td:nth-child(5)"))[3] == "4F1.A: Safer to isolate"
}

test "both downloads name the code with no successor" {
  tab = open_tab("/")
  finish_example(tab)
  tab.click("Download report")
  tab.click("Download CSV")
  files = tab.downloads()
  expect files.map(file => file.name)
    == ["isolation-alert-report.txt", "isolation-alert-report.csv"]
  expect files[0].text().contains("No successor (1)\n  FV12.2 Millers’ ember sickness\n")
  expect files[0].text().contains("New list\n  # Isolation alert\n  4F except 4F1.G, 4F2.C")
  expect files[1].text().contains("No successor,FV12.2,")
}

test "an unfinished report can be read, but not downloaded" {
  tab = open_tab("/")
  open_stage(tab, :result)
  expect tab.count(css(".effect.tone-waiting")) == 6
  expect tab.is_visible("Change report so far") and not tab.is_visible("Download report")
}
