// Which case an address or a button opens, and what's said when a link names none.
import test_tabs { BrowserTab, css, open_tab, role }

with test_tabs

fn notices(tab: BrowserTab) -> List<Text> { tab.texts(role(:alert)) }

const mild_1_notice = "That link names no case, so here’s Mild 1."

test "an address opens its case, and a bad one falls back" {
  tab = open_tab("/?case=boiling-12")
  expect tab.count(css(".suspect")) == 6 and tab.texts(css("#case")) == ["Case 12"]
  tab.visit("/?case={each("warm-0", "warm-1000000", "tepid-1", "warm", "")}")
  expect tab.address() == "/?case=mild-1" and tab.is_disabled("Previous case")
}

test "capitals, and punctuation at the end, make no difference to a link" {
  tab = open_tab("/?case={each("Warm-3", "warm-3.", "WARM-3).", "warm-3%E2%80%9D%20", "warm-03")}")
  expect tab.address() == "/?case=warm-3" and notices(tab).is_empty()
  expect tab.texts(css(`.toolbar [aria-pressed="true"], #case`)) == ["Warm", "Case 3"]
}

test "a link that names no case says which one has opened instead" {
  code =
    each("warm3", "warm-3x", "warm-0", "warm-1000000", "hot-3", "warm-3%C3%A9", "(warm-3)", ".")
  tab = open_tab("/?case={code}")
  expect tab.address() == "/?case=mild-1" and notices(tab) == [mild_1_notice]
}

test "an address with no case, or an empty one, gets no notice" {
  tab = open_tab(each("/", "/?case=", "/?case", "/?from=friend"))
  expect tab.address() == "/?case=mild-1" and notices(tab).is_empty()
}

test "the notice names the case that was played last" {
  tab = open_tab("/?case=heated-2")
  tab.click(css("#degree-0-low-20"))
  tab.visit("/?case=hot-3")
  expect tab.address() == "/?case=heated-2"
  expect notices(tab) == ["That link names no case, so here’s Heated 2."]
}

test "the notice outlasts a mark, and goes for good when it's closed or another case is opened" {
  tab = open_tab("/?case=hot-3")
  for button in ["Ada’s lowest is exactly 20°", "Mild", "Undo"] { tab.click(button) }
  expect notices(tab) == [mild_1_notice]
  tab.click(each("Close the notice", "Next case", "Warm"))
  expect notices(tab).is_empty()
  if tab.address() != "/?case=mild-1" { tab.back() }
  expect tab.address() == "/?case=mild-1" and notices(tab).is_empty()
}

test "a reload drops the notice, since the address names the case by then" {
  tab = open_tab("/?case=hot-3")
  expect notices(tab) == [mild_1_notice]
  tab.reload()
  expect tab.address() == "/?case=mild-1" and notices(tab).is_empty()
}

test "the arrows step through the cases, and a level reopens the one last played there" {
  tab = open_tab("/?case=warm-5")
  tab.click("Previous case")
  expect tab.address() == "/?case=warm-4"
  tab.visit("/?case=mild-2")
  tab.click("Next case")
  expect tab.address() == "/?case=mild-3"
  tab.click("Ada’s lowest is exactly 20°")
  tab.click("Warm")
  expect tab.address() == "/?case=warm-1"
  tab.click("Mild")
  expect tab.address() == "/?case=mild-3" and tab.texts(css(".chosen")) == ["20"]
}

test "pressing the open case's own level stays in that case, though another was played last" {
  set_time_limit(120s)
  tab = open_tab("/?case=mild-3")
  for button in ["Ada’s lowest is exactly 20°", "Next case"] { tab.click(button) }
  for (level, code) in [("Mild", "mild-4"), ("Warm", "warm-1"), ("Mild", "mild-3")] {
    tab.click(level)
    expect tab.address() == "/?case={code}"
  }
}
