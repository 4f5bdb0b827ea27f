// A page test has only a US keyboard, so these make the events that other layouts send.
fn action_of(key: Str, code: Str) -> Action? {
  var fresh = shortcuts.Listener()
  action_for(KeyEvent { key, code }, edit fresh)
}

test "on a Colemak keyboard, the key that walks down types an R, and doesn't start over" {
  expect action_of("r", "KeyR") == :restart
  expect action_of("r", "KeyS") is none
}

test "whatever a walking key types, it runs no command" {
  code = each("KeyW", "KeyA", "KeyS", "KeyD")
  for letter in "abcdefghijklmnopqrstuvwxyz".chars { expect action_of("{letter}", code) is none }
}

test "the other keys go by what they type, wherever they are" {
  code = each("KeyR", "KeyO", "KeyM", "Semicolon")
  expect action_of("r", code) == :restart and action_of("m", code) == :mute
  expect action_of("f", code) == :big_flap
}
