import json { Json }

// Each material has one key. The clean ones are on the pad's bottom two rows, and the contaminants
// on the two rows above.
pub table Material | digit: Char | label: Str        | is_contaminant: Bool {
  glass            | '0'         | "Glass"           | false
  paper            | '1'         | "Paper, card"     | false
  bottles          | '2'         | "Plastic bottles" | false
  cans             | '3'         | "Cans"            | false
  film             | '4'         | "Film, bags"      | true
  food             | '5'         | "Food waste"      | true
  textiles         | '6'         | "Textiles"        | true
  diapers          | '7'         | "Diapers"         | true
  electricals      | '8'         | "Electrical"      | true
  other            | '9'         | "Other trash"     | true
}

pub Material is Json

pub fn material_for(typed: Str) -> Material? {
  Material.all.first_where(material => "{material.digit}" == typed)
}

test "each material is found by its own key" (material: Material) {
  expect material_for("{material.digit}") == material
}

expect material_for("") is none and material_for("44") is none
