// Several tabs share one casebook.
import random { Rng }
import test_tabs { BrowserTab, css, open_tab }
import ./playing { pick, press_names }

with test_tabs

test "two tabs share a case's notes, and one can't undo the other's work" {
  first = open_tab("/")
  second = open_tab("/")
  first.click("Ada’s lowest is exactly 20°")
  second.click("Eva’s lowest is exactly 25°")
  expect first.texts(css(".chosen")) == ["20", "25"] and first.is_disabled("Undo")
  second.click("Warm")
  second.click("Ben’s highest is exactly 25°")
  expect first.count(css(".suspect")) == 3
}

test "starting over can still be undone after a move on another case in another tab" {
  tab = open_tab("/?case=mild-1")
  other = open_tab("/?case=warm-1")
  tab.click("Ada’s lowest is exactly 20°")
  tab.click("Start over")
  other.click("Ben’s highest is exactly 25°")
  expect tab.is_enabled("Undo")
  tab.click("Undo")
  expect tab.texts(css(".chosen")) == ["20"] and other.texts(css(".chosen")) == ["25"]
}

test "any tab can undo starting over, until the next move in that case" {
  set_time_limit(120s)
  (first, second) = (open_tab("/?case=heated-1"), open_tab("/?case=heated-1"))
  first.click("Ada’s lowest is exactly 20°")
  first.click("Start over")
  expect first.is_enabled("Undo") and second.is_enabled("Undo")
  second.click("Ben’s highest is exactly 25°")
  expect first.is_disabled("Undo")
  first.press("ctrl+z")
  for tab in [first, second] {
    expect tab.texts(css(".range"))[..2] == ["range unknown", "highest 25°"]
  }
}

test "Undo brings back what was cleared last, even in a tab that missed it" {
  set_time_limit(120s)
  (tab, elsewhere) = (open_tab("/?case=mild-1"), open_tab("/?case=mild-1", browser: "elsewhere"))
  for (player, name) in [(tab, "Finn"), (elsewhere, "Eva")] {
    player.click("{name}, seen on Monday afternoon")
    player.click("Start over")
  }

  tab.store(:local, "casebook", elsewhere.stored(:local, "casebook"), is_heard: each(true, false))
  tab.click("Undo")
  expect tab.texts(css("#stretch-1 .name")) == ["Eva", "2nd"] and tab.is_disabled("Undo")
}

// The case that a tab has open, and what its marks say.
fn shown(tab: BrowserTab) -> Text { "{tab.address()} {tab.texts(css(".range")).join(", ")}" }

fn press_a_degree(tab: BrowserTab, edit rng: Rng) {
  tab.click(css("#degree-0-low-{rng.between(18, 21)}"))
}

// Goes from Mild 1 to Mild 2, or back.
fn switch_case(tab: BrowserTab) {
  tab.click(if tab.is_enabled("Previous case") { "Previous case" } else { "Next case" })
}

// What a case showed after a move. If that was Start over, `cleared` is what it showed before.
data Step { shown: Text, cleared: Text? = none }

// What one tab's own moves have shown, oldest first. `at` is the last that hasn't been undone.
data Steps { all: List<Step>, at: Size = 0 }

// The steps of a tab that has made no move of its own on these notes.
fn steps_to(now: Step) -> Steps {
  cleared = now.cleared else return Steps { all: [now] }
  Steps { all: [Step { shown: cleared }, now], at: 1 }
}

test "any tab can undo starting over, and its other moves just while its notes are as it left them" {
  set_time_limit(120s)
  var rng = random.new(each(1..=8))
  tabs = [open_tab("/?case=mild-1"), open_tab("/?case=mild-2")]

  // Each case's latest step, by its address.
  var latest = Map.of(tabs, tab => (tab.address(), Step { shown: shown(tab) }))
  var all_steps: List<Steps?> = [none, none]
  for _ in 0..40 {
    player = rng.below(2)
    tab = tabs[player]
    now = copy latest[tab.address()]
    expect shown(tab) == now.shown
    var steps = steps_to(now)
    if all_steps[player] is some(own) and own.all[own.at].shown == now.shown {
      if now.cleared is none or now.cleared == own.all[own.at].cleared { steps = copy own }
    }

    (can_undo, can_redo) = (steps.at > 0, steps.at < steps.all.size - 1)
    expect tab.is_enabled("Undo") == can_undo and tab.is_enabled("Redo") == can_redo
    if not can_undo { tab.press("ctrl+z") }
    if not can_redo { tab.press("ctrl+shift+z") }
    expect shown(tab) == now.shown

    match rng.below(10) {
      0 => {
        switch_case(tab)
        continue
      }
      1 => {
        tab.reload()
        all_steps[player] = none
        continue
      }
      2..=4 if can_undo => {
        tab.click("Undo")
        steps.at -= 1
      }
      4..=6 if can_redo => {
        tab.click("Redo")
        steps.at += 1
      }
      else => {
        starts_over = rng.below(2) == 0 and tab.is_enabled("Start over")
        if starts_over { tab.click("Start over") } else { press_a_degree(tab, edit rng) }
        steps.all.truncate(steps.at + 1)
        steps.all.push(Step {
          shown: shown(tab),
          cleared: if starts_over { now.shown } else { none },
        })

        steps.at += 1
      }
    }

    expect shown(tab) == steps.all[steps.at].shown
    latest[tab.address()] = steps.all[steps.at]
    all_steps[player] = steps
  }
}

test "a hint that was spelled out doesn't give away the next when another tab takes it" {
  tab = open_tab("/?case=mild-1")
  other = open_tab("/?case=mild-1")
  tab.click("Hint")
  tab.click("Tell me")
  expect tab.has_text(css("#hint"), "Ada’s lowest is exactly 22°")
  other.click("Ada’s lowest is exactly 22°")
  expect tab.texts(css("#hint")).is_empty()
}

test "a hint on blank notes doesn't come back when another tab starts over" {
  set_time_limit(120s)
  (tab, other) = (open_tab("/?case=mild-1"), open_tab("/?case=mild-1"))
  tab.click("Hint")
  for (button, hints) in [
    ("Finn, seen on Monday afternoon", 0),
    ("Undo", 1),
    ("Redo", 0),
    ("Start over", 0),
  ] {
    other.click(button)
    expect tab.count(css("#hint")) == hints
  }
}

test "a tab only ever shows the hint that it last asked for" {
  set_time_limit(120s)
  var rng = random.new(each(1..=4))
  tabs = [open_tab("/?case=mild-1"), open_tab("/?case=mild-1")]

  // For each tab, this has the parts of that hint that it has been told.
  var told: List<List<Text>> = [[], []]
  for _ in 0..30 {
    player = rng.below(2)
    tab = tabs[player]
    match rng.below(8) {
      0 => switch_case(tab)
      1 => tab.press("ctrl+z")
      2..=3 => press_a_degree(tab, edit rng)
      else => {
        if tab.count(css("#hint")) == 0 { told[player].clear() }
        tab.click(css("#hint-button"))
        told[player].append(tab.texts(css("#hint")))
      }
    }

    for each_player, each_tab in tabs {
      expect each_tab.texts(css("#hint")).all(words => told[each_player].has(words))
    }
  }
}

// A tab that's frozen, or in the back/forward cache, doesn't hear of other tabs' saves.
test "a move doesn't overwrite a save that the tab hadn't heard of" {
  elsewhere = open_tab("/?case=mild-1", browser: "elsewhere")
  elsewhere.click("Eva’s lowest is exactly 25°")
  tab = open_tab("/?case=mild-1")
  tab.store(:local, "casebook", elsewhere.stored(:local, "casebook"), is_heard: false)
  tab.click("Finn’s lowest is exactly 19°")
  expect tab.texts(css(".chosen")) == ["25", "19"]
}

type Move = mark | name | menu | cross | hint | start_over | undo | redo

fn make(move: Move, tab: BrowserTab) {
  match move {
    :mark => tab.click("Finn’s lowest is exactly 19°")
    :name => tab.click("Finn, seen on Monday afternoon")
    :menu => pick(tab, "Monday afternoon, 2nd visit", "Eva")
    :cross => press_names(tab, 8, ["Finn"])
    :hint => tab.click(css("#hint-button"))
    :start_over => tab.click("Start over")
    :undo => tab.press("ctrl+z")
    :redo => tab.press("ctrl+shift+z")
  }
}

// The casebook as it's saved after the move, and again after an attempt to undo that.
fn saves_after(move: Move, other_save: Str?, is_heard: Bool) -> (Text?, Text?) {
  tab = open_tab("/?case=mild-1", browser: "is heard: {is_heard}")

  // This leaves a step to undo, one to redo, and a hint that's ready to be written.
  tab.click("Ada’s highest is exactly 24°")
  for first in [Move.mark, :undo, :hint, :hint] { make(first, tab) }

  tab.store(:local, "casebook", other_save, is_heard: is_heard)
  make(move, tab)
  moved = tab.stored(:local, "casebook")
  make(:undo, tab)
  (moved, tab.stored(:local, "casebook"))
}

test "whether a tab has heard of another's save makes no difference to what it saves" {
  set_time_limit(120s)
  elsewhere = open_tab("/?case=mild-1", browser: "elsewhere")
  elsewhere.click("Eva’s lowest is exactly 25°")
  elsewhere.click("Eva, seen on Monday afternoon")
  other_save = elsewhere.stored(:local, "casebook")
  move = each(Move.all)
  expect saves_after(move, other_save, false) == saves_after(move, other_save, true)
}
