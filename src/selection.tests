fn sample() -> Selection<Text, Int> {
  changes: List<Change<Text, Int>> = [
    Change { key: "up", kind: :number("n", 1, 4), before: 1, after: 4 },
    Change { key: "down", kind: :number("n", 4, 1), before: 4, after: 1 },
    Change { key: "new", kind: :added, before: none, after: 4 },
    Change { key: "gone", kind: :removed, before: 4, after: none },
  ]

  Selection {
    entries: Map.of(changes, change => (change.key, Entry { id: 0, change: Frozen.of(change) })),
  }
}

fn keys(selection: Selection<Text, Int>) -> Text { selection.entries.keys().join(" ") }

expect keys(sample().at("new")) == "new" and keys(sample().at("other")) == ""
expect keys(sample().was(n => n == 4)) == "down gone"
expect keys(sample().now(n => n == 4)) == "up new"
expect keys(sample().by(3)) == "up" and keys(sample().by(-3)) == "down"
expect keys(sample().by(0)) == ""
expect keys(sample().rose()) == "up" and keys(sample().fell()) == "down"
expect keys(sample().matching(change => change.key.size == 4).fell()) == "down"
