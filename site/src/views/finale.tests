import test_tabs { css, open_tab, wait }
import ../playing { fill_in_mild_1, solve_by_hints }

with test_tabs

test "only the right answer closes the case, and the charges add up" {
  tab = open_tab("/")
  fill_in_mild_1(tab, finns_highest: 23)
  expect not tab.is_visible("Case closed")
  tab.click("Finn’s highest is exactly 22°")
  expect tab.is_visible("Case closed") and tab.is_focused(css("#finale"))
  expect tab.is_visible("Everyone did. But mostly Eva.")

  // Eva's turns are 3, 1, 6, 1, 6 and 1. Ada's are 5, 2, 1 and 3, and Finn's are 3, 2, 1 and 3.
  expect tab.texts(css(".charges li"))
    == ["Eva 18° in 6 turns", "Ada 11° in 4 turns", "Finn 9° in 4 turns"]
  tab.click("Open case 2")
  expect tab.address() == "/?case=mild-2" and not tab.is_visible("Case closed")
}

test "the replay goes through the visits, and can be stopped, restarted and left" {
  tab = open_tab("/")
  fill_in_mild_1(tab)
  tab.click("Replay the week")
  wait(3100ms)
  expect tab.texts(css(".passer p > *"))
    == ["Monday afternoon", "Finn wilts, and turns it down to 22°."]
  expect tab.texts(css(".replay text")) == ["22°"]
  tab.click("Stop")
  tab.click("Replay the week")
  expect tab.is_visible("Ada shivers, and turns it up to 22°.")
  wait(30s)
  tab.click("Replay the week")
  tab.click("Boiling")
  wait(30s)
  expect tab.count(css(".replay")) == 0
}

test "a large case can be left for a small solved one late in its replay" {
  set_time_limit(120s)
  tab = open_tab("/")
  fill_in_mild_1(tab)
  tab.click("Boiling")
  solve_by_hints(tab)
  tab.click("Replay the week")
  wait(35s)
  tab.click("Mild")
  expect tab.is_visible("Everyone did. But mostly Eva.") and tab.is_visible("Replay the week")
}

test "a tie names both culprits, and each bar is as long as its charge" {
  tab = open_tab("/?case=mild-38")
  solve_by_hints(tab)

  // Ada's turns are 1, 1, 4, 4 and 2. Ben's are 2, 1, 4, 4 and 1, and Dev's are 3, 2, 1 and 4.
  expect tab.is_visible("Everyone did. But mostly Ada and Ben.")
  expect tab.texts(css(".charges li"))
    == ["Ada 12° in 5 turns", "Ben 12° in 5 turns", "Dev 10° in 4 turns"]
  for person, width in ["100%", "100%", "83%"] {
    expect tab.count(css(".charges .person-{person} .bar[style*=' {width}']")) == 1
  }
}

test "when everyone ties, all are equally to blame" {
  tab = open_tab("/?case=mild-1865")
  solve_by_hints(tab)
  expect tab.texts(css("#finale h2")) == ["Everyone did. And all are equally to blame."]
  expect tab.texts(css(".charges li")).map(line => Text(line.cut_text(" in ").0))
    == ["Cleo 14°", "Gus 14°", "Hana 14°"]
}

test "three culprits out of four are listed with a comma and one 'and'" {
  tab = open_tab("/?case=warm-727")
  solve_by_hints(tab)
  expect tab.texts(css("#finale h2")) == ["Everyone did. But mostly Ben, Finn and Gus."]
}

test "the replay of a day with three stretches says when each visit was, and what came of it" {
  set_time_limit(120s)
  tab = open_tab("/?case=heated-1")
  solve_by_hints(tab)
  tab.click("Replay the week")
  wait(100ms)
  for scene in [
    ["Monday morning", "Eva wilts, and turns it down to 27°."],
    ["Monday lunchtime", "Finn wilts, and turns it down to 24°."],
    ["Monday afternoon", "Ada wilts, and turns it down to 23°."],
    ["Monday afternoon", "Eva shivers, and turns it up to 26°."],
    ["Tuesday morning", "Ada is content, and walks on."],
  ] {
    expect tab.texts(css(".passer p > *")) == [scene[0], scene[1]]
    wait(1500ms)
  }
}

test "the last case has no next one, in the toolbar or in its ending" {
  set_time_limit(120s)
  tab = open_tab("/?case=mild-999999")
  expect tab.is_disabled("Next case") and tab.is_enabled("Previous case")
  solve_by_hints(tab)
  expect tab.texts(css("#finale h2")) == ["Everyone did. But mostly Cleo."]
  expect tab.texts(css("#finale button")) == ["Replay the week"]
}
