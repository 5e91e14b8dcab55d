pub fn list_text(items: [Text]) -> Text {
  if items.size <= 1 { return items.join("") }
  "{items[..items.size - 1].join(", ")} and {items[items.size - 1]}"
}

expect list_text(["A"]) == "A"
expect list_text(["A", "B", "C"]) == "A, B and C"

// Names one of a member's entries into a campaign. Nobody gets past a 10th.
pub table entry_name(campaign: Str, entry_index: Size) -> Text {
  _ | 0 => campaign
  _ | 1 => "{campaign}, 2nd time"
  _ | 2 => "{campaign}, 3rd time"
  _ | _ => "{campaign}, {entry_index + 1}th time"
}

expect [0, 1, 2, 3, 9].map(index => entry_name("A", index))
  == ["A", "A, 2nd time", "A, 3rd time", "A, 4th time", "A, 10th time"]
