// What the keys mean. All the work can be done with the number pad's own, and the rest of the
// keyboard only offers second ways.

pub type Key = character(Char) | enter | erase | correct | park | menu | previous | next | cancel

// `name` and `code` are the browser's names for what a key types and for where it is.
pub fn key_for(name: Str, code: Str) -> Key? {
  // The pad's digits go by where they are, so that knocking Num Lock off loses nothing.
  on_pad = code.strip_prefix("Numpad") else ""
  if on_pad == "Decimal" { return :character('.') }
  for text in [on_pad, name] {
    if text.size == 1 and text[0].is_digit() { return :character(Char(text[0])) }
  }

  Sign.all.first_where(sign => "{sign.mark}" == name)?.key else named_key(name)
}

table named_key(name: Str) -> Key? {
  "." or ","         => :character('.')
  "Enter"            => :enter
  "-" or "Backspace" => :erase
  "ArrowLeft"        => :previous
  "ArrowRight"       => :next
  "Escape"           => :cancel
  else               => none
}

// The keys that turn away from the boxes, by the signs that they have on them.
pub table Sign | mark: Char | key: Key {
  slash        | '/'        | :menu
  star         | '*'        | :correct
  plus         | '+'        | :park
}

pub fn sign_on(key: Key) -> Char? { Sign.all.first_where(sign => sign.key == key)?.mark }

test "the pad's digits work with Num Lock on or off" {
  expect key_for("4", "Numpad4") == :character('4')
  expect key_for("ArrowLeft", "Numpad4") == :character('4')
  expect key_for("Delete", "NumpadDecimal") == :character('.')
  expect key_for("Enter", "NumpadEnter") == :enter
  expect key_for("ArrowLeft", "ArrowLeft") == :previous
  expect key_for("*", "Digit8") == :correct
  expect key_for("F5", "F5") is none
}

test "the rest of the keyboard offers second ways" {
  expect key_for(",", "Comma") == :character('.')
  expect key_for("Backspace", "Backspace") == :erase
  expect key_for("ArrowRight", "ArrowRight") == :next
}
