// How the page writes sketches and lists in its text.
import ../../src/results { ConfusedPair }

pub fn sketch(number: Int, role: Str) -> Text { "No. {number}, {role}" }

expect sketch(1, "Healer") == "No. 1, Healer"

pub fn pair(confused: ConfusedPair) -> Text {
  ConfusedPair { first, second } = confused
  "{sketch(first.number, first.role)}, and {sketch(second.number, second.role)}"
}

pub fn listed(items: [Text]) -> Text {
  if items.size < 2 { return items.join("") }
  last = items.size - 1
  "{items[..last].join(", ")} and {items[last]}"
}

expect listed(["Mage"]) == "Mage"
expect listed(["Guard", "Mage"]) == "Guard and Mage"
expect listed(["Guard", "Mage", "Thief"]) == "Guard, Mage and Thief"

pub fn numbered(numbers: [Int]) -> Text {
  "{if numbers.size == 1 { "No." } else { "Nos." }} {listed(numbers.map(number => "{number}"))}"
}

expect numbered([7]) == "No. 7"
expect numbered([6, 8, 10]) == "Nos. 6, 8 and 10"
