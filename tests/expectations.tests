import onlychanged { Check, DuplicateKey, Mismatch }
import ./accounts { Account, check_balances }
import ./helpers { expect_panic }

test "nothing expected and nothing changed passes, whatever the order of the rows" {
  check_balances([("a", 1), ("b", 2)], [("b", 2), ("a", 1)]).verify()
  check_balances([], []).verify()
}

test "the expected update doesn't excuse the damage around it" {
  var check = check_balances([("a", 1), ("b", 2), ("c", 3)], [("a", 4), ("b", 0), ("d", 3)])
  balance = check.number("balance", account => account.balance)
  check.expects("a gains 3", balance.at("a").by(3))
  expect check.verify() fails Mismatch { .. }
  expect "{check.report()}" == """
    side effect: "d": added
    side effect: "c": removed
    side effect: "b": balance 2 -> 0 (-2)
    """
}

test "one new row doesn't cover two" {
  var check = check_balances([], [("a", 0), ("b", 0)])
  check.expects("a new row", check.added())
  expect check.report().unmet().is_empty() and check.report().side_effects().size == 1
  check.allows(check.added().at(each("a", "b")))
  check.verify()
}

test "a count that falls short says by how much" {
  var check = check_balances([("a", 0), ("b", 0)], [])
  check.expects("purged", check.removed(), times: 3)
  expect "{check.report()}" == "unmet: purged (found 2 of 3)"
}

test "overlapping conditions pass in either order" {
  var check = check_balances([("a", 0), ("b", 0)], [("a", 3), ("b", 5)])
  balance = check.number("balance", account => account.balance)
  conditions = [balance.rose(), balance.by(3)]
  first = each(0, 1)
  check.expects("first", conditions[first])
  check.expects("second", conditions[1 - first])
  check.verify()
}

test "one change doesn't meet two expectations" {
  var check = check_balances([("a", 0)], [("a", 3)])
  balance = check.number("balance", account => account.balance)
  check.expects("gains 3", balance.by(3))
  check.expects("rises", balance.rose())
  expect "{check.report()}" == "unmet: rises (found 0 of 1)"
}

test "amounts neither round nor wrap" {
  var check = check_balances(
    [("big", 1 << 62), ("max", Int.max_value())],
    [("big", (1 << 62) + 1), ("max", Int.min_value())],
  )
  balance = check.number("balance", account => account.balance)
  check.expects("up one", balance.by(1), times: 2)
  expect "{check.report()}" == """
    unmet: up one (found 1 of 2)
    side effect: "max": balance 9223372036854775807 -> -9223372036854775808 (-18446744073709551615)
    """
}

test "a row can be a bare u64" {
  var check = Check(Map.of_pairs([(1, u64(0))]), Map.of_pairs([(1, u64.max_value())]))
  count = check.number("count", count => count)
  check.expects("filled", count.by(u64.max_value()))
  check.verify()
}

test "a rise of three is seen in an i128 that no u64 could hold" {
  wei: i128 = 20_000_000_000_000_000_000
  var check = Check(Map.of_pairs([(1, wei)]), Map.of_pairs([(1, wei + 3)]))
  check.expects("gains 3", check.number("balance", balance => balance).by(3))
  expect check.report().passed()
}

test "a field with no accessor is still watched, unless its whole record is allowed" {
  before = Account { id: "a", balance: 0 }
  after = Account { id: "a", balance: 3, owner: "thief" }
  var check = Check.of_lists([before], [after], account => account.id)
  balance = check.number("balance", account => account.balance)
  check.expects("gains 3", balance.by(3))
  check.allows_record("b")
  expect "{check.report()}" == `side effect: "a": owner changed, unseen by any accessor`
  check.allows_record("a")
  check.verify()
  _ = check.field("owner", account => account.owner)
  check.verify()
}

test "a duplicate key is refused" {
  expect check_balances([("a", 1), ("a", 1)], []) fails DuplicateKey { state: :before, .. }
  expect check_balances([], [("a", 1), ("a", 2)]) fails DuplicateKey { state: :after, key: `"a"` }
}

test "a field can't be watched twice" {
  expect_panic(() => {
    var check = check_balances([], [])
    _ = check.number("balance", account => account.balance)
    _ = check.field("balance", account => account.balance)
  })
}

test "a field and a part of it can't both be watched, in either order" {
  names = each(["place", "place.city"], ["place.city", "place"], ["place", "place.city.name"])
  expect_panic(() => {
    var check = check_balances([], [])
    _ = check.field("owner", account => account.owner)
    for name in names { _ = check.number(name, account => account.balance) }
  })
}

data Place { city: Text, zip: Int = 150 }
data Person { place: Place, placed: Int = 0 }

fn moved_to_rome() -> Check<Int, Person> {
  before = Person { place: Place { city: "Oslo" } }
  Check.of_lists([before], [Person { place: Place { city: "Rome" } }], _ => 1)
}

test "one change of city can't meet an expectation of the city and one of the place" {
  expect_panic(() => {
    var check = moved_to_rome()
    check.expects("moves", check.field("place", person => person.place))
    check.expects("changes city", check.field("place.city", person => person.place.city))
  })
}

test "fields whose names only begin alike can all be watched" {
  var check = moved_to_rome()
  check.expects("changes city", check.field("place.city", person => person.place.city))
  _ = check.number("place.zip", person => person.place.zip)
  _ = check.number("placed", person => person.placed)
  check.verify()
}

test "a part can be expected through the accessor for the whole" {
  var check = moved_to_rome()
  place = check.field("place", person => person.place)
  check.expects("moves to Rome", place.now(person => person.place.city == "Rome"))
  check.verify()
}

test "a selection can't be used in another check" {
  expect_panic(() => {
    var check = check_balances([], [("a", 0)])
    check.allows(check_balances([], [("b", 0)]).added())
  })
}

test "nor can one whose changes look the same, but whose condition was judged on other rows" {
  is_added = each(true, false)
  expect_panic(() => {
    var ours = check_balances([("a", 0)], [("a", 3), ("b", 0)])
    var theirs = Check.of_lists(
      [Account { id: "a", balance: 0, owner: "ann" }],
      [Account { id: "a", balance: 3 }, Account { id: "b", balance: 0, owner: "ann" }],
      account => account.id,
    )
    _ = ours.number("balance", account => account.balance)
    balance = theirs.number("balance", account => account.balance)
    selection = if is_added {
      theirs.added().now(account => account.owner == "ann")
    } else {
      balance.was(account => account.owner == "ann")
    }

    ours.expects("it's Ann's", selection)
  })
}

type Use = expected | allowed | first_end | second_end | linked

test "every call that takes a selection refuses another check's" {
  use = each(Use.all)
  expect_panic(() => {
    var check = check_balances([], [("a", 0)])
    foreign = check_balances([], [("a", 5)]).added()
    match use {
      :expected => check.expects("new", foreign)
      :allowed => check.allows(foreign)
      :first_end => check.expects_opposite("new", foreign, check.added())
      :second_end => check.expects_opposite("new", check.added(), foreign)
      :linked => check.expects_linked("new", [check.added(), foreign], _ => true)
    }
  })
}

test "a copy of a check accepts the original's selections" {
  var check = check_balances([("a", 0)], [("a", 3)])
  balance = check.number("balance", account => account.balance)
  var other = copy check
  other.expects("gains 3", balance.by(3))
  expect other.report().passed() and not check.report().passed()
}

type Reading { value: F64 }

test "a check accepts its own selection of a row that isn't equal to itself" {
  var check = Check.of_lists([], [Reading { value: 0.0 / 0.0 }], _ => 1)
  check.expects("a reading", check.added())
  check.verify()
}
