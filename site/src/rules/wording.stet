pub fn list_text(items: [Text]) -> Text {
  if items.size <= 1 { return items.join("") }
  "{items[..items.size - 1].join(", ")} and {items[items.size - 1]}"
}

expect list_text(["A"]) == "A"
expect list_text(["A", "B", "C"]) == "A, B and C"
