// The help, on the page.
import test_tabs { BrowserTab, becomes_true, css, open_tab }

with test_tabs

// Whether all of an element is in the part of the help's text that shows.
fn is_scrolled_to(tab: BrowserTab, target: Str) -> Bool {
  (box, text) = (tab.bounding_box(target), tab.bounding_box(css("dialog .stack")))
  text.y <= box.y and box.y + box.height <= text.y + text.height
}

test "End, Home and the wheel scroll the help's text, and its button stays where it is" {
  tab = open_tab("/")
  tab.resize(844, 390)
  tab.press("?")
  (title, last_key) = (css("dialog h2"), css("dialog dd:last-of-type", text: "?"))
  button = tab.bounding_box("Back to the ice")
  expect 0 < button.y < 390 - button.height and 0 < button.x < 844 - button.width
  expect is_scrolled_to(tab, title) and not is_scrolled_to(tab, last_key)

  for (move, shown, hidden) in [
    ("end", last_key, title),
    ("home", title, last_key),
    ("wheel", last_key, title),
  ] {
    if move == "wheel" { tab.scroll_by(css("dialog .stack"), 0.0, 5000.0) } else { tab.press(move) }
    expect becomes_true(2s, () => is_scrolled_to(tab, shown))
    expect not is_scrolled_to(tab, hidden) and tab.bounding_box("Back to the ice") == button
  }
}
