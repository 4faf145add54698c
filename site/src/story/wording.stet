// Joins phrases as in "a, b and c".
pub fn listed(phrases: [Text]) -> Text {
  last = phrases.last() else return ""
  if phrases.size == 1 { last } else { "{phrases[..phrases.size - 1].join(", ")} and {last}" }
}

expect listed(["a"]) == "a" and listed(["a", "b", "c"]) == "a, b and c"
