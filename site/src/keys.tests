// A test's tab only has a US keyboard, so these make their own events.

fn action_of(event: KeyEvent) -> Action? {
  var listener = Listener()
  action_for(event, commands, edit listener)
}

test "a Russian keyboard's F, P, R and N go by their places, once each, and not with Ctrl" {
  (key, code, does) = each<(Text, Text, Action)>(
    ("а", "KeyF", :frost),
    ("з", "KeyP", :pause),
    ("к", "KeyR", :same_ice),
    ("т", "KeyN", :new_ice),
  )
  expect action_of(KeyEvent { key, code }) == does
  expect action_of(KeyEvent { key, code, repeat: true }) is none
  expect action_of(KeyEvent { key, code, ctrl: true }) is none
}

test "on a Dvorak keyboard, it's the key that types f that calls a frost" {
  expect action_of(KeyEvent { key: "u", code: "KeyF" }) is none
  expect action_of(KeyEvent { key: "f", code: "KeyY" }) == :frost
}

// What each place on a US keyboard does, if it's one of these.
const places: List<(Text, Action?)> = [
  ("KeyF", :frost), ("KeyP", :pause), ("KeyR", :same_ice), ("KeyN", :new_ice), ("KeyA", none),
  ("Semicolon", none), ("Slash", none), ("", none),
]

test "a letter of any other alphabet does what its place does" {
  // Hindi and Thai write some vowels as marks, and one Arabic key types two letters.
  alphabets = [
    "абвгдеёжзийклмнопрстуфхцчшщъыьэюяіїєђјљњћџәғқңөүАЗКТ", "αβγδεζηθικλμνξοπρςστυφχψωΦΠΡΝ",
    "ֆպռն", "כפרמ", "بحقىپگ", "िजीलु", "ดยพื", "ფპრნ", "ㄹㅔㄱㅜ", "はせすみ", "𞤬𞤨𞤪𞤲",
  ]
  for key in alphabets.flat_map(alphabet => alphabet.chars.map(letter => "{letter}")) + ["لا"] {
    for (code, does) in places {
      expect (key, code, action_of(KeyEvent { key, code })) == (key, code, does)
    }
  }
}

test "a Latin letter, a digit, a sign or a named key does the same wherever it is" {
  typed = "abcdefghijklmnopqrstuvwxyzFPRNUéışßŋəạ7٧?;€".chars.map(letter => "{letter}")
  for key in typed + ["ArrowLeft", "Escape", "Dead", "Process", ""] {
    for (code, _) in places {
      expect (key, code, action_of(KeyEvent { key, code }))
        == (key, code, action_of(KeyEvent { key }))
    }
  }
}
