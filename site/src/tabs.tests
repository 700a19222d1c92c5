// Several tabs share one casebook.
import test_tabs { css, open_tab }

with test_tabs

test "starting over can still be undone after a move on another case in another tab" {
  tab = open_tab("/?case=mild-1")
  other = open_tab("/?case=warm-1")
  tab.click("Ada’s lowest is exactly 20°")
  tab.click("Start over")
  other.click("Ben’s highest is exactly 25°")
  expect tab.is_enabled("Undo")
  tab.click("Undo")
  expect tab.texts(css(".chosen")) == ["20"] and other.texts(css(".chosen")) == ["25"]
}
