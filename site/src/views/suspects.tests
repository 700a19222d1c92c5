import test_tabs { css, open_tab }

with test_tabs

test "a limit is marked, moved and erased" {
  tab = open_tab("/")
  expect tab.texts(css(".suspect h3")) == ["Ada", "Eva", "Finn"]
  tab.click("Eva’s lowest is exactly 20°")
  expect tab.texts(css(".range")) == ["range unknown", "lowest 20°", "range unknown"]
  tab.click("Eva’s lowest is exactly 21°")
  tab.click("Eva’s highest is exactly 23°")
  expect tab.texts(css(".chosen")) == ["21", "23"]
  expect tab.texts(css(".scale .surely")) == ["21", "22", "23", "21", "22", "23"]
  tab.click("Eva’s lowest is exactly 21°")
  expect tab.texts(css(".range")) == ["range unknown", "highest 23°", "range unknown"]
}

test "at least and at most rule degrees out" {
  tab = open_tab("/")
  tab.click("At least")
  tab.click("Ada’s highest is at least 18°")
  expect tab.texts(css(".ruled-out")) == ["16", "17"]
  tab.click("At most")
  tab.click("Ada’s highest is at most 26°")
  expect tab.texts(css(".range"))[0] == "highest 18–26°"
}

test "a summary names the marked limits, until the marks settle both" {
  tab = open_tab("/?case=mild-1")
  expect tab.texts(css(".range"))[0] == "range unknown"
  for (pen, mark, summary) in [
    ("Exactly", "Ada’s lowest is exactly 22°", "lowest 22°"),
    ("At least", "Ada’s highest is at least 23°", "lowest 22°, highest 23° or more"),
    ("Exactly", "Ada’s highest is exactly 24°", "22° to 24°"),
  ] {
    tab.click(pen)
    tab.click(mark)
    expect tab.texts(css(".range")) == [Text(summary), "range unknown", "range unknown"]
  }
}

test "a limit that's half known is put in words, and so is a reading that it misses" {
  tab = open_tab("/?case=mild-1")
  tab.click("At most")
  tab.click("Finn’s lowest is at most 21°")
  expect tab.texts(css(".range"))[2] == "lowest 21° or less"
  tab.click("At least")
  tab.click("Finn’s lowest is at least 19°")
  expect tab.texts(css(".range"))[2] == "lowest 19–21°"
  tab.click("Ada’s lowest is at least 23°")
  expect tab.texts(css("#day-0 .objection"))
    == ["By your notes this morning ends at 23° or more, but the reading is 22°."]
}

test "the longest words fit a phone, and don't move the scales" {
  set_time_limit(120s)
  tab = open_tab("/?case=heated-1")
  tab.resize(each(360, 390, 1366), 1400)
  scales = tab.bounding_boxes(css(".scale")).map(box => box.y - tab.bounding_box(css("aside")).y)
  tab.click("At least")
  for name in ["Finn", "Gus"] {
    tab.click("{name}’s lowest is at least 22°")
    tab.click("{name}’s highest is at least 24°")
  }

  expect tab.count(css(".range", text: "lowest 22° or more, highest 24° or more")) == 2
  for part in ["html", "aside", ".who", ".range", ".objection"] {
    expect not tab.overflows_horizontally(css(part))
  }

  expect scales
    == tab.bounding_boxes(css(".scale")).map(box => box.y - tab.bounding_box(css("aside")).y)
}

test "the arrow keys move along a scale" {
  tab = open_tab("/")
  tab.focus("Finn’s highest is exactly 16°")
  for key in ["end", "left", "left", "enter"] { tab.press(key) }
  expect tab.texts(css(".range"))[2] == "highest 26°"
}

test "a scale leaves Alt+Left to the browser, which goes back with it" {
  tab = open_tab("/")
  tab.click("Ada’s lowest is exactly 20°")
  tab.press("alt+left")
  expect tab.is_focused("Ada’s lowest is exactly 20°")
}

test "no control takes a key that moves the focus when it's part of a browser's shortcut" {
  tab = open_tab("/")
  control = each("Ada’s lowest is exactly 20°", "At least", "Warm", "Eva, seen on Monday afternoon")
  tab.focus(control)
  for modifier in ["alt", "ctrl", "meta"] {
    for key in ["left", "right", "up", "down", "home", "end", "pageup", "pagedown"] {
      tab.press("{modifier}+{key}")
      expect tab.is_focused(control)
    }
  }
}
