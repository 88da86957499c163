fn Form.texts(self) -> List<Text> { @fields.map(field => field.text) }

test "the first key replaces a prefilled text, and later ones add to it" {
  var form = Form.prefilled(["11", "4"])
  form.write('2')
  form.write('3')
  expect form.texts() == ["23", "4"]
}

test "coming back to a box doesn't put her own typing at risk" {
  var form = Form.blank(2)
  form.write('1')
  form.go_to(1)
  form.go_to(0)
  form.write('2')
  expect form.texts() == ["12", ""]
}

test "erasing works back through the boxes, and stops at the first" {
  var form = Form.blank(2)
  form.write('1')
  form.write('2')
  form.go_to(1)
  form.erase()
  expect form.at == 0 and form.texts() == ["12", ""]
  form.erase()
  expect form.texts() == ["1", ""]
  form.erase()
  form.erase()
  expect form == Form.blank(2)
}

test "a prefilled text is erased whole" {
  var form = Form.prefilled(["12.50"])
  form.erase()
  expect form.is_blank()
}
