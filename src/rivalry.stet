// Divides those who want changes into sets that have no change in common, and so can be solved
// apart. The caller numbers them, and they're called parties.

import graph { UnionFind }

pub type Rivalry { sets: UnionFind, wants: Map<Int, Want> }

// The first party to want a change, and whether any other does.
type Want { first: Size, is_contested: Bool = false }

pub fn Rivalry.new() -> Rivalry { Rivalry { sets: UnionFind.new(), wants: Map() } }

// Puts a party in one set with all those that want any of these changes.
pub fn Rivalry.add(edit self, party: Size, changes: [Int]) {
  for change in changes {
    edit want = @wants.get_or_insert(change, Want { first: party })
    if want.first != party {
      want.is_contested = true
      _ = @sets.union(party, want.first)
    }
  }
}

// Keeps two parties in one set, even if they have no change in common.
pub fn Rivalry.join(edit self, party: Size, other: Size) { _ = @sets.union(party, other) }

// A number that's the same for the parties in one set.
pub fn Rivalry.set_of(edit self, party: Size) -> Size { @sets.find(party) }

// Whether more than one party wants this change, which at least one does.
pub fn Rivalry.is_contested(self, change: Int) -> Bool { @wants[change].is_contested }
