// A position: what each cell holds. A cell is anything with a name, so a switch or the player's
// hands are cells too. Contents are compared exactly, and nothing here knows what they mean.
import xxh

// What a cell holds if nothing is in it. Contents are JSON, ready to be written.
pub const empty = "null"

// The new contents of some cells, by the cell's name.
pub type Changes = Map<Text, Text>

// Empty cells aren't stored, so a board doesn't grow as a piece travels over it.
pub type Board {
  pub readonly cells: Map<Text, Text> = Map(),
  pub readonly fingerprint: u64 = 0,  // Different positions seldom share one.
}
  claim every _, contents in @cells { contents != empty }
  claim @fingerprint == @cells.entry_list().sum(entry => hash(entry.key, entry.value)) % (1 << 64)

pub spec fn is_same(a: Board, b: Board) -> Bool {
  every cell: Text { a.at(cell) == b.at(cell) }
}

// Whether making these changes to `from`, and no others, gives `to`.
pub spec fn leads_to(from: Board, changes: Changes, to: Board) -> Bool {
  every cell: Text { to.at(cell) == (changes.get(cell) else from.at(cell)) }
}

pub proof fn same_fingerprint(a: Board, b: Board) {
  require is_same(a, b)
  claim a.fingerprint == b.fingerprint

  permutation_of_equal_maps(a.cells, b.cells)
}

fn hash(cell: Str, contents: Str) -> u64 { xxh.xxh64(contents, seed: xxh.xxh64(cell)) }

pub fn Board.new(cells: Changes) -> Board {
  claim every cell: Text { result.at(cell) == (cells.get(cell) else empty) }

  var board = Board {}
  board.apply(cells)
  board
}

pub fn Board.at(self, cell: Str) -> Str { @cells.get(cell) else empty }

// Whether the cell holds just `true`.
pub fn Board.is_true(self, cell: Str) -> Bool { @at(cell) == "true" }

pub fn Board.matches(self, other: Board) -> Bool {
  claim result == is_same(self, other)

  @cells == other.cells
}

pub fn Board.apply(edit self, changes: Changes) {
  claim leads_to(old self, changes, self)

  for cell, contents in changes { @set(cell, contents) }
}

fn Board.set(edit self, cell: Str, contents: Str) {
  claim every other: Text {
    @at(other) == if other == cell { contents } else { (old self).at(other) }
  }

  previous = if contents == empty { @cells.swap_remove(cell) } else { @cells.put(cell, contents) }
  if previous is some(removed) { @fingerprint = @fingerprint -% hash(cell, removed) }
  if contents != empty { @fingerprint = @fingerprint +% hash(cell, contents) }
}

// Drops each change that leaves its cell as it is.
pub fn Board.real_changes(self, take changes: Changes) -> Changes {
  claim every cell: Text {
    (result.get(cell) else @at(cell)) == ((old changes).get(cell) else @at(cell))
  }

  claim every cell, contents in result { contents != @at(cell) }

  changes.retain((cell, contents) => contents != @at(cell))
  changes.shrink_to_fit()  // A game may log its whole board, and thousands of moves are held.
  changes
}

// Returns the changes that would put the board back, once these have been made.
pub fn Board.reverse_of(self, changes: Changes) -> Changes {
  claim every cell: Text { result.has(cell) == changes.has(cell) }
  claim every cell, contents in result { contents == @at(cell) }

  var reverse_changes = Changes()
  for cell, _ in changes { reverse_changes[cell] = @at(cell) }
  reverse_changes
}

test "changes fill, replace and empty cells, and can be reversed" {
  start = Board(Map.of_pairs([("a", "1"), ("b", "2"), ("c", "3")]))
  changes: Changes = Map.of_pairs([("a", "null"), ("b", "9"), ("d", "4")])
  var board = copy start
  board.apply(changes)
  expect board.cells == Map.of_pairs([("b", "9"), ("c", "3"), ("d", "4")])

  board.apply(start.reverse_of(changes))
  expect board == start
}
