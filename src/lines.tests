// Whether all of the text's parentheses pair off.
fn is_balanced(text: Str) -> Bool {
  var left = text.replace("x", "")
  while left.contains("()") { left = left.replace("()", "") }
  left.is_empty()
}

test "the unit is all that's inside the matched pair that ends a name, in every short name" {
  phrase = List.filled_by(each(1..=7), _ => each("x", "(", ")")).join("")
  var wanted = Quantity { name: phrase, unit: "" }
  for at in 0..phrase.size {
    if phrase[at..].strip_prefix("(")?.strip_suffix(")") is some(inside) and is_balanced(inside) {
      wanted = Quantity { name: phrase[..at], unit: inside }
    }
  }

  expect Line { number: 1, word: "scale", values: [phrase] }.quantity() == wanted
}

fn name_and_unit(written: Str) -> (Text, Text) {
  quantity = read_sections("scale {written}")[0].required("scale").quantity()
  (quantity.name, quantity.unit)
}

test name_and_unit {
  "Roll (ft) (dry)"    => ("Roll (ft)", "dry")
  "Roll (ft) # note"   => ("Roll (ft) # note", "")
  "Température ( °C )" => ("Température", "°C")
}
