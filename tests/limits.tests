// Allowances that cover only so many changes.

import onlychanged { Check }
import ./helpers { expect_panic, passed }

data Entry { id: Text, count: Int = 5 }

const cache: List<Entry> = [
  Entry { id: "a" },
  Entry { id: "b" },
  Entry { id: "c" },
  Entry { id: "d" },
]

// A check in which the entries with these letters are removed.
fn evicting(ids: Str) -> Check<Text, Entry> {
  var check =
    Check.of_lists(cache, cache.filter(entry => not ids.contains(entry.id)), entry => entry.id)
  _ = check.number("count", entry => entry.count)
  check
}

// The report's text if these entries are side effects, and nothing else is wrong.
fn blaming(ids: Str) -> Text {
  if ids.is_empty() { return passed }
  ids.char_list().map(id => "side effect: \"{id}\": removed").join("\n")
}

test "fewer changes than the limit, or none, are fine" {
  ids = each("", "a", "ac")
  var check = evicting(ids)
  check.allows(check.removed(), limit: 2)
  check.verify()
  expect check.report().findings.map(finding => finding.fate) == List.filled(ids.size, :allowed)
}

test "a limit covers the first changes, and the rest are side effects" {
  var check = evicting("abcd")
  check.allows(check.removed(), limit: 2)
  expect "{check.report()}" == """
    side effect: "c": removed
    side effect: "d": removed
    """
}

test "a limit may be 0, just enough, huge or left out" {
  limit: Size? = each(some(0), some(4), some(1 << 56), none)
  var check = evicting("abcd")
  check.allows(check.removed(), limit)
  expect "{check.report()}" == blaming(if limit == 0 { "abcd" } else { "" })
}

test "a limit of 0 forbids nothing" {
  var check = evicting("abc")
  check.allows(check.removed(), limit: 0)
  check.expects("a goes", check.removed().at("a"))
  check.allows(check.removed().at("b"), limit: 1)
  check.allows_record("c")
  check.verify()
}

test "a change that an expectation claims doesn't count" {
  (ids, blamed) = each(("abc", ""), ("abcd", "d"))
  var check = evicting(ids)
  check.allows(check.removed(), limit: 2)
  check.expects("a goes", check.removed().at("a"))
  expect "{check.report()}" == blaming(blamed)
}

test "nor does one that's allowed without a limit" {
  (ids, blamed) = each(("ab", ""), ("abc", "c"))
  var check = evicting(ids)
  check.allows(check.removed(), limit: 1)
  check.allows_record("a")
  expect "{check.report()}" == blaming(blamed)
  check.allows(check.removed())
  check.verify()
}

test "a limit with room to spare covers nothing that it doesn't select" {
  after = [
    Entry { id: "a", count: 6 },
    Entry { id: "b", count: 4 },
    cache[2],
    cache[3],
    Entry { id: "e" },
  ]

  var check = Check.of_lists(cache, after, entry => entry.id)
  check.allows(check.number("count", entry => entry.count).rose(), limit: 2)
  expect "{check.report()}" == """
    side effect: "e": added
    side effect: "b": count 5 -> 4 (-1)
    """
}

test "limits that overlap share the changes out, in either order" {
  (ids, blamed) = each(("ab", ""), ("ad", ""), ("bc", "c"), ("abd", "d"), ("bcd", "c"))
  var check = evicting(ids)
  for selected in each(["abc", "ad"], ["ad", "abc"]) {
    check.allows(check.removed().was(entry => selected.contains(entry.id)), limit: 1)
  }

  expect "{check.report()}" == blaming(blamed)
}

test "two limits on one selection add up" {
  var check = evicting("abcd")
  check.allows(check.removed(), limit: 2)
  check.allows(check.removed(), limit: 1)
  expect "{check.report()}" == blaming("d")
}

test "an expectation claims the change that leaves a limit enough room" {
  var check = evicting("abcd")
  (first, second) = each((1, 2), (2, 1))
  check.expects("one goes", check.removed())
  check.allows(check.removed().was(entry => entry.id <= "b"), first)
  check.allows(check.removed().was(entry => entry.id > "b"), second)
  check.verify()
}

test "expectations that have no change in common still share a limit" {
  var check = evicting("abcd")
  limited = each("abc", "abd", "acd", "bcd", "ac", "bd")
  check.expects("a or b goes", check.removed().was(entry => entry.id <= "b"))
  check.expects("c or d goes", check.removed().was(entry => entry.id > "b"))
  check.allows(check.removed().was(entry => limited.contains(entry.id)), limit: 1)
  expect check.report().side_effects().size == 1
  check.allows(check.removed().was(entry => limited.contains(entry.id)), limit: 1)
  check.verify()
}

test "a negative limit, or another check's selection, panics" {
  (limit, ids) = each((-1, "a"), (1, "b"))
  expect_panic(() => {
    var check = evicting("a")
    check.allows(evicting(ids).removed(), limit)
  })
}
