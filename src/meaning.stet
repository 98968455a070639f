// Decides what's part of a position. Everything is, apart from the number on a piece such as
// crate#2, and what the user has named as decoration.
import glob

// Each list holds patterns, in which * and ? are wildcards.
pub data Meaning {
  ignored_cells: List<Text> = [],
  ignored_pieces: List<Text> = [],
  distinct_pieces: List<Text> = [],
}

spec fn is_named(patterns: [Text], name: Str) -> Bool {
  any pattern in patterns { glob.matches_wildcard(pattern, name) }
}

pub fn Meaning.has_cell(self, cell: Str) -> Bool {
  claim result != is_named(@ignored_cells, cell)

  not matches_any(@ignored_cells, cell)
}

// Returns what the piece counts as, or none if it's decoration.
pub fn Meaning.of_piece(self, piece: Str) -> Str? {
  claim (result is none) == is_named(@ignored_pieces, kind_of(piece))
  spec keeps_number =
    is_named(@distinct_pieces, piece) or is_named(@distinct_pieces, kind_of(piece))
  claim if result is some(meant) {
    meant == if keeps_number { piece } else { kind_of(piece) }
  }

  kind = kind_of(piece)
  if matches_any(@ignored_pieces, kind) { return none }

  is_distinct = matches_any(@distinct_pieces, kind) or matches_any(@distinct_pieces, piece)
  if is_distinct { piece } else { kind }
}

// A piece that the user has called distinct, as it's logged or by its kind, is never taken for
// another.
pub proof fn distinct_stays_apart(meaning: Meaning, piece: Str, other: Str) {
  require piece != other
  require meaning.distinct_pieces.any(pattern => {
    glob.matches_wildcard(pattern, piece) or glob.matches_wildcard(pattern, kind_of(piece))
  })

  claim if meaning.of_piece(piece) is some(meant) { meaning.of_piece(other) != meant }
}

// Drops a piece's number. Anything else after a # may be state, as in lever#2:up, so it all stays.
fn kind_of(piece: Str) -> Str {
  claim piece.starts_with(result)
  claim if result.size < piece.size { piece[result.size] == '#' }
  claim every i in result.size + 1..piece.size { piece[i].is_digit() }

  (kind, some(number)) = piece.cut('#') else return piece
  is_numbered =
    not kind.is_empty() and not number.is_empty() and number.bytes.all(b => b.is_digit())
  if is_numbered { kind } else { piece }
}

fn matches_any(patterns: [Text], name: Str) -> Bool {
  patterns.any(pattern => glob.matches_wildcard(pattern, name))
}

test "only a number after a name is dropped" {
  expect kind_of(each("crate", "crate#1", "crate#207")) == "crate"
  piece = each("", "#", "#12", "crate#", "lever#2:up", "paint#ff0000", "a#1#2", "door2")
  expect kind_of(piece) == piece
}

// Otherwise *1, meant for an animation's frame1, would hide crate#1 too.
expect (Meaning { ignored_pieces: ["*1"] }).of_piece("crate#1") == "crate"

test "a pattern has to match a whole name, but needn't give its number" {
  meaning = Meaning { ignored_cells: ["fx:*"], ignored_pieces: ["dust"], distinct_pieces: ["k?y"] }
  expect not meaning.has_cell("fx:1,2") and meaning.has_cell("sfx:1") and meaning.has_cell("dust")
  expect meaning.of_piece("dust#3") is none and meaning.of_piece("dustpan") == "dustpan"
  expect meaning.of_piece("key#3") == "key#3" and meaning.of_piece("keyring#3") == "keyring"
}
