// These play Mild case 1, whose ranges are 22–24, 25–26 and 19–22.
import test_tabs { css, open_tab }

with test_tabs

test "the week's readings are drawn at their heights" {
  tab = open_tab("/")
  expect tab.texts(css(".day h3")) == ["Monday", "Tuesday", "Wednesday", "Thursday", "Friday"]
  expect tab.texts(css(".day .reading")).join(" ")
    == "17° 22° 22° 27° 26° 24° 17° 25° 25° 18° 19° 25° 27° 25° 22°"
  expect tab.attribute(css("#day-0 .reading", text: "17°"), "transform") == "translate(36 124)"
  expect tab.attribute(css("#day-1 .reading", text: "24°"), "transform") == "translate(384 54)"
}
