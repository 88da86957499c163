// The boxes that she types into. The cursor is a number here, and not the browser's focus, so the
// next key goes to the right box even if the screen hasn't caught up.
import json { Json }
import ./keys { Sign }

// A box is prefilled if the page wrote its text and she hasn't touched it. `covered` keeps that
// text while only signs have been typed over it, since she may yet take them back.
pub data Field { text: Text = "", is_prefilled: Bool = false, covered: Text? = none }
  where covered is none or not (is_prefilled or text.is_empty())

// What she typed herself.
pub fn Field.typed(self) -> Str {
  if @is_prefilled { "" } else { @text }
}

// A sign that has landed in this box, if any has.
pub fn Field.sign(self) -> Char? { Sign.all.first_where(sign => @text.has(u8(sign.mark)))?.mark }

// Whether Enter has refused the entry since she last erased, and if so, whether she has typed on.
// She may have missed the buzz, and then what she added was meant for her next entry. During a
// correction, a refused + or command counts too.
pub type Standing = untried | refused | added_to

pub data Form { fields: List<Field>, at: Size = 0, standing: Standing = :untried }
  where at < fields.size

pub Field is Json
pub Standing is Json
pub Form is Json

pub fn Form.blank(count: Size) -> Form {
  require count > 0

  Form { fields: List.filled(count, Field {}) }
}

pub fn Form.prefilled(texts: [Text]) -> Form {
  require texts.size > 0

  Form { fields: texts.map(text => Field { text, is_prefilled: true }) }
}

pub fn Form.text(self, at: Size) -> Str { @fields[at].text }

pub fn Form.is_blank(self) -> Bool { @fields.all(field => field.text.is_empty()) }

pub fn Form.is_at_end(self) -> Bool { @at == @fields.size - 1 }

pub fn Form.has_typing(self) -> Bool { @fields.any(field => not field.typed().is_empty()) }

pub fn Form.ends_in(self, sign: Char) -> Bool { @fields[@at].typed().ends_with("{sign}") }

// A box takes every key, however long or senseless its text gets. Dropping a second point would
// turn 1.2.5 into a weight that she never read off the scale.
pub fn Form.write(edit self, key: Char) {
  claim @at == old @at and @fields.size == old @fields.size
  claim @fields[@at].typed() == "{old @fields[@at].typed()}{key}"
  claim every other in 0..@fields.size { other == @at or @fields[other] == old @fields[other] }

  @fields[@at] = Field { text: "{@fields[@at].typed()}{key}" }
  if @standing is :refused { @standing = :added_to }
}

// A sign doesn't count as adding to the entry, since no Enter accepts it.
pub fn Form.write_sign(edit self, sign: Char) {
  field = @fields[@at]
  covered = if field.is_prefilled { some(field.text) } else { field.covered }
  @fields[@at] = Field { text: "{field.typed()}{sign}", covered }
}

// Leaves the current box as it was before `sign` landed there.
pub fn Form.take_back(edit self, sign: Char) {
  require @ends_in(sign)
  claim @at == old @at and @fields.size == old @fields.size and @standing == old @standing
  claim old @fields[@at].typed() == "{@fields[@at].typed()}{sign}"
  claim every other in 0..@fields.size { other == @at or @fields[other] == old @fields[other] }

  field = @fields[@at]
  rest = field.text.trim_suffix("{sign}")
  @fields[@at] = if rest.is_empty() and field.covered is some(text) {
    Field { text, is_prefilled: true }
  } else {
    Field { text: rest, covered: field.covered }
  }
}

// The boxes that she hasn't touched take their texts from `fresh`.
pub fn Form.refresh(edit self, fresh: Form) {
  for at, field in fresh.fields {
    if at >= @fields.size { return }
    if @fields[at].is_prefilled { @fields[at].text = field.text }
    if @fields[at].covered is not none { @fields[at].covered = field.text }
  }
}

// Takes off the last key, or all of a prefilled text. In an empty box it steps back instead.
pub fn Form.erase(edit self) {
  if @text(@at).is_empty() { return @go_to(@at - 1) }
  typed = @fields[@at].typed()
  @fields[@at] = Field { text: typed.first_bytes(max(0, typed.size - 1)) }
  @standing = :untried
}

// The cursor stays where it is if there's no such box.
pub fn Form.go_to(edit self, at: Int) {
  claim @fields == old @fields

  if 0 <= at < @fields.size { @at = at }
}
