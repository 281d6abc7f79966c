test "parties are in one set if a chain of changes connects them, or they're joined" {
  var rivalry = Rivalry.new()
  wants: List<List<Int>> = [[10, 11], [12, 12], [13], [11, 13], []]
  for party, changes in wants { rivalry.add(party, changes) }

  parties = List.filled_by(5, party => party)
  expect parties.group_by(party => rivalry.set_of(party)).values() is [[0, 2, 3], [1], [4]]
  expect [10, 11, 12, 13].filter(change => rivalry.is_contested(change)) == [11, 13]

  rivalry.join(1, 4)
  expect parties.group_by(party => rivalry.set_of(party)).values() is [[0, 2, 3], [1, 4]]
}
