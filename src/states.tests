data Item { count: Int? = 1, name: Text = "bolt" }

fn sample() -> States<Int, Item> {
  States {
    before: Map.of_pairs([(1, Item {}), (2, Item {}), (3, Item {}), (4, Item {})]),
    after: Map.of_pairs([
      (5, Item {}),
      (4, Item {}),
      (3, Item { count: none }),
      (2, Item { count: 4, name: "" }),
    ]),
  }
}

fn lines(changes: [Change<Int, Item>]) -> Text { changes.map(change => "{change}").join("; ") }

expect lines(sample().additions()) == "5: added"
expect lines(sample().removals()) == "1: removed"

test "a number that becomes none has no amount" {
  counts = sample().updates((before, after) => compare_numbers("count", before.count, after.count))
  expect lines(counts) == "2: count 1 -> 4 (+3); 3: count 1 -> none"
}

test "one watched field doesn't excuse the others in its row" {
  names = sample().updates((before, after) => compare_values("name", before.name, after.name))
  expect lines(names) == `2: name "bolt" -> ""`
  seen = names.map(change => Frozen.of(change))
  expect lines(sample().unwatched(seen, Accessors { names: ["name"] }))
    == "2: count changed, unseen by any accessor; 3: count changed, unseen by any accessor"
}
