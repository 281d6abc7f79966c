// How keys and values look in a report.

import onlychanged { Check, Compared, DuplicateKey }

const long: Text = "a".repeat(3000)

data Document { id: Text, body: Text = "", lines: List<Text> = [], n: Int = 0 }

fn compare(before: [Document], after: [Document]) -> Check<Text, Document> {
  Check.of_lists(before, after, document => document.id)
}

test "two long texts are printed in full, alone or in a list" {
  cat = "{long}cat"
  dog = "{long}dog"
  var check = Check(
    Map.of_pairs([(1, Document { id: "", body: cat, lines: [cat] })]),
    Map.of_pairs([(1, Document { id: "", body: dog, lines: [dog] })]),
  )
  _ = check.field("body", document => document.body)
  _ = check.field("lines", document => document.lines)
  expect "{check.report()}".lines() == [
    "side effect: 1: body \"{cat}\" -> \"{dog}\"",
    "side effect: 1: lines [\"{cat}\"] -> [\"{dog}\"]",
  ]
}

test "so are two long keys" {
  ids = ["{long}1", "{long}2"]
  var check = compare(ids.map(id => Document { id }), ids.map(id => Document { id, n: 1 }))
  _ = check.number("n", document => document.n)
  expect "{check.report()}"
    == "side effect: \"{long}1\": n 0 -> 1 (+1)\nside effect: \"{long}2\": n 0 -> 1 (+1)"
}

test "and a long key that two rows have" {
  twin = Document { id: "{long}1" }
  _ = compare([twin, twin], []) catch duplicate {
    expect "{duplicate}" == "two rows have the key \"{long}1\" before the action"
    return
  }

  expect false
}
