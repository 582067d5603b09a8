// Lists, as they're written in a sentence.

pub fn listed(items: [Text]) -> Text {
  if items.size < 2 { return items.join("") }
  last = items.size - 1
  "{items[..last].join(", ")} and {items[last]}"
}

expect listed(["Mage"]) == "Mage"
expect listed(["Guard", "Mage"]) == "Guard and Mage"
expect listed(["Guard", "Mage", "Thief"]) == "Guard, Mage and Thief"
