// A test's tab only has a US keyboard, so these make their own events.

fn action_of(event: KeyEvent) -> Action? {
  var listener = Listener()
  action_for(event, commands, edit listener)
}

test "a Russian keyboard's F, P, R and N go by their places, once each, and not with Ctrl" {
  (key, code, does) = each<(Text, Text, Action)>(
    ("а", "KeyF", :frost),
    ("з", "KeyP", :pause),
    ("к", "KeyR", :same_ice),
    ("т", "KeyN", :new_ice),
  )
  expect action_of(KeyEvent { key, code }) == does
  expect action_of(KeyEvent { key, code, repeat: true }) is none
  expect action_of(KeyEvent { key, code, ctrl: true }) is none
}

test "on a Dvorak keyboard, it's the key that types f that calls a frost" {
  expect action_of(KeyEvent { key: "u", code: "KeyF" }) is none
  expect action_of(KeyEvent { key: "f", code: "KeyY" }) == :frost
}
