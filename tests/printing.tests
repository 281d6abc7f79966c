// How keys and values look in a report.

import onlychanged { Check, Compared, DuplicateKey }

const long: Text = "a".repeat(3000)

data Document { id: Text, body: Text = "", lines: List<Text> = [], n: Int = 0 }

fn check_documents(before: [Document], after: [Document]) -> Check<Text, Document> {
  Check.of_lists(before, after, document => document.id)
}

test "two long texts are printed in full, alone or in a list" {
  cat = "{long}cat"
  dog = "{long}dog"
  var check = Check(
    Map.of_pairs([(1, Document { id: "", body: cat, lines: [cat] })]),
    Map.of_pairs([(1, Document { id: "", body: dog, lines: [dog] })]),
  )
  _ = check.field("body", document => document.body)
  _ = check.field("lines", document => document.lines)
  expect "{check.report()}".lines() == [
    "side effect: 1: body \"{cat}\" -> \"{dog}\"",
    "side effect: 1: lines [\"{cat}\"] -> [\"{dog}\"]",
  ]
}

test "so are two long keys" {
  ids = ["{long}1", "{long}2"]
  var check = check_documents(ids.map(id => Document { id }), ids.map(id => Document { id, n: 1 }))
  _ = check.number("n", document => document.n)
  expect "{check.report()}"
    == "side effect: \"{long}1\": n 0 -> 1 (+1)\nside effect: \"{long}2\": n 0 -> 1 (+1)"
}

test "and a long key that two rows have" {
  twin = Document { id: "{long}1" }
  _ = check_documents([twin, twin], []) catch duplicate {
    expect "{duplicate}" == "two rows have the key \"{long}1\" before the action"
    return
  }

  expect false
}

// How the value is shown when a field takes it.
fn shown<V: Compared + Shown + Copy + Owned>(value: V) -> Text {
  var check = Check(Map.of_pairs([(1, false)]), Map.of_pairs([(1, true)]))
  _ = check.field("v", is_set => if is_set { some(value) } else { none })
  "{check.report()}".strip_prefix("side effect: 1: v none -> ") else panic("no such line")
}

fn in_quotes(text: Str) -> Text {
  spelled: List<Text> = text.char_list().map(char => match char {
    '"' => `\"`
    '\\' => `\\`
    '\n' => `\n`
    _ if char.is_unsafe_to_print() => "{char}".bytes.map(byte => "\\x{byte.hex(2)}").join("")
    else => "{char}"
  })

  "\"{spelled.join("")}\""
}

type Name = distinct Text
type Event = said(Text) | left
data Note { text: Text? }
type Tag { text: Text }

Tag is Shown {
  fn text(self) -> Text { @text }
}

fn expect_in_full(text: Text) {
  quoted = in_quotes(text)
  expect shown(text) == quoted
  expect shown(Name(text)) == quoted
  expect shown(Box.of(text)) == quoted
  expect shown(Tag { text }) == quoted
  expect shown([text, "b", text].list()) == "[{quoted}, \"b\", {quoted}]"
  expect shown((1, text)) == "(1, {quoted})"
  expect shown(Set.of([text])) == "Set \{ {quoted} }"
  expect shown(Map.of_pairs([(text, text)])) == "Map \{ {quoted}: {quoted} }"
  expect shown(Event.said(text)) == "said({quoted})"
  expect shown(Note { text }) == "Note \{ text: some({quoted}) }"
  expect shown([Note { text }]) == "[Note \{ text: some({quoted}) }]"
  expect "{check_documents([], [Document { id: text }]).report()}" == "side effect: {quoted}: added"
}

test "any text is printed in full, in quotes and on one line, whatever holds it" (
  start: Text,
  end: Text,
) {
  expect_in_full(start + "a".repeat(each(0, 1000)) + end)
}

test "that goes for any length, and for a text that looks like a record or a cut" {
  unit = each("a", "é", "\"", "\\", "\n", "\r", "\u{2028}", "...", `\x22`, "said(", "Note \{ ")
  size = each(0, 1, 120, 250, 500, 975, 999, 1000, 1001, 3000)
  expect_in_full(unit.repeat(size / unit.size) + each("", "...", ")", " }"))
}

data Series { values: List<Int> }

test "a long record of numbers is printed in full" {
  values = List.filled_by(1000, at => at)
  expect shown(Series { values }) == "Series \{ values: {values} }"
}

test "a long value with a text of its own is in full and on one line inside another, too" {
  expect shown([Tag { text: "{long}\ncat" }]) == "[{long}\\ncat]"
}

test "short values have the form that they have in a log" {
  expect shown(Event.left) == "left"
  expect shown(1500ms) == "1.5s"
  expect shown<Char>('a') == `"a"`
  expect shown<(Char, Bool)>(('a', true)) == `("a", true)`
  expect shown([Tag { text: "and so..." }]) == `["and so..."]`
  expect shown(List.filled(500, Tag { text: "so ..." })) == "{List.filled(500, "so ...")}"
}
