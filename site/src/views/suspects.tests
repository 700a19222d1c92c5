import test_tabs { css, open_tab }

with test_tabs

test "a limit is marked, moved and erased" {
  tab = open_tab("/")
  expect tab.texts(css(".suspect h3")) == ["Ada", "Eva", "Finn"]
  tab.click("Eva’s lowest is exactly 20°")
  expect tab.texts(css(".range")) == ["? to ?", "20° to ≥20°", "? to ?"]
  tab.click("Eva’s lowest is exactly 21°")
  tab.click("Eva’s highest is exactly 23°")
  expect tab.texts(css(".chosen")) == ["21", "23"]
  expect tab.texts(css(".bearable")) == ["21", "22", "23", "21", "22", "23"]
  tab.click("Eva’s lowest is exactly 21°")
  expect tab.texts(css(".range")) == ["? to ?", "≤23° to 23°", "? to ?"]
}

test "at least and at most rule degrees out" {
  tab = open_tab("/")
  tab.click("At least")
  tab.click("Ada’s highest is at least 18°")
  expect tab.texts(css(".ruled-out")) == ["16", "17"]
  tab.click("At most")
  tab.click("Ada’s highest is at most 26°")
  expect tab.texts(css(".range"))[0] == "≤26° to 18–26°"
}

test "the arrow keys move along a scale" {
  tab = open_tab("/")
  tab.focus("Finn’s highest is exactly 16°")
  for key in ["end", "left", "left", "enter"] { tab.press(key) }
  expect tab.texts(css(".range"))[2] == "≤26° to 26°"
}

test "a scale leaves Alt+Left to the browser, which goes back with it" {
  tab = open_tab("/")
  tab.click("Ada’s lowest is exactly 20°")
  tab.press("alt+left")
  expect tab.is_focused("Ada’s lowest is exactly 20°")
}

test "no control takes a key that moves the focus when it's part of a browser's shortcut" {
  tab = open_tab("/")
  control = each("Ada’s lowest is exactly 20°", "At least", "Warm", "Eva, seen on Monday afternoon")
  tab.focus(control)
  for modifier in ["alt", "ctrl", "meta"] {
    for key in ["left", "right", "up", "down", "home", "end", "pageup", "pagedown"] {
      tab.press("{modifier}+{key}")
      expect tab.is_focused(control)
    }
  }
}

test "the chart follows a mark" {
  tab = open_tab("/")
  tab.click("Ada’s lowest is exactly 20°")

  // Ada finds the dial at 17° and turns it to 20°, which falls short of the reading of 22°.
  expect tab.attribute(css("#day-0 .person-0 .pull"), "d") == "M0 124V94"
  expect tab.attribute(css("#day-0 .cap"), "d") == "M-9 94h18"
  expect tab.attribute(css("#day-0 .miss"), "d") == "M155 94h20V74"
  tab.click("Ada’s lowest is exactly 22°")
  expect tab.count(css(".miss")) == 0
  expect tab.count(css(`#day-0 .dial[d="M36 124H105M105 74H175"]`)) == 1
}

test "the chart shades what the notes only narrow down" {
  tab = open_tab("/")
  tab.click("At least")
  tab.click("Ada’s lowest is at least 20°")
  tab.click("Ada’s highest is at least 25°")
  tab.click("At most")
  tab.click("Ada’s lowest is at most 23°")

  // Ada might bear 20° to 28°, surely bears 23° to 25°, and leaves the dial at 20° to 23°.
  expect tab.attribute(css("#day-0 .maybe"), "d") == "M0 94V14"
  expect tab.attribute(css("#day-0 .surely"), "d") == "M0 64V44"
  expect tab.attribute(css("#day-0 .doubt"), "d") == "M105 94H175V64H105z"
}
