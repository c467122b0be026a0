// How the scripts say that an answer is wrong.

pub fn check(is_right: Bool, what: Str) {
  if not is_right { panic("wrong: {what}") }
}
