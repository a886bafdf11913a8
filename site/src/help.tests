// The help, on the page.
import test_tabs { BrowserTab, becomes_true, css, open_tab, wait }

import ./testing/tabs { figure, open_window }

with test_tabs

test "the help opens and closes" {
  tab = open_tab("/")
  tab.press("?")
  expect tab.is_visible("Build her a bridge")
  expect tab.has_text(css("dialog"), "Build between the two pale lines on the water.")
  expect tab.has_text(css("dialog"), "A crossing counts only when every bear has landed.")
  expect tab.has_text(css("dialog"), "once for each crossing, and every floe gets 5 cm thicker")
  expect tab.has_text(css("dialog"), "For 30 seconds after a frost, or until that crossing counts")
  tab.click("Back to the ice")
  expect not tab.is_visible("Build her a bridge")
}

test "the help stops the clock, and leaves the game playing or paused as it was" {
  set_time_limit(8m)
  tab = open_window(300, 200)
  wait(2500ms)
  tab.press("?")
  wait(5s)
  tab.click("Back to the ice")
  expect figure(tab, "Time") == "0:02 of 10:00"
  wait(1s)
  tab.press("p")
  tab.press("?")
  tab.press("escape")
  wait(2s)
  expect figure(tab, "Time") == "0:03 of 10:00" and tab.is_visible("Play")
}

test "help that's too long for the window opens at its start" {
  tab = open_tab("/")
  tab.resize(667, 320)
  tab.press("?")
  expect tab.bounding_box(css("dialog h2")).y > tab.bounding_box(css("dialog")).y
}

// Whether all of an element is in the part of the help's text that shows.
fn is_scrolled_to(tab: BrowserTab, target: Str) -> Bool {
  (box, text) = (tab.bounding_box(target), tab.bounding_box(css("dialog .stack")))
  text.y <= box.y and box.y + box.height <= text.y + text.height
}

test "End, Home and the wheel scroll the help's text, and its button stays where it is" {
  tab = open_tab("/")
  tab.resize(844, 390)
  tab.press("?")
  (title, last_key) = (css("dialog h2"), css("dialog dd:last-of-type", text: "?"))
  button = tab.bounding_box("Back to the ice")
  expect 0 < button.y < 390 - button.height and 0 < button.x < 844 - button.width
  expect is_scrolled_to(tab, title) and not is_scrolled_to(tab, last_key)

  for (move, shown, hidden) in [
    ("end", last_key, title),
    ("home", title, last_key),
    ("wheel", last_key, title),
  ] {
    if move == "wheel" { tab.scroll_by(css("dialog .stack"), 0.0, 5000.0) } else { tab.press(move) }
    expect becomes_true(2s, () => is_scrolled_to(tab, shown))
    expect not is_scrolled_to(tab, hidden) and tab.bounding_box("Back to the ice") == button
  }
}
