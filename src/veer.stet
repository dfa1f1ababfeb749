// How a lost party's sense of direction is turned from the truth.
import ./common/hex { Hex }

// A party that veers is wrong by one side of a hex about every direction, whether it's walking or
// looking.
pub type Veer = straight | left | right

// Going what seems to be `offset` from one cell really ends in the other. A veer to the left turns
// a step east into one northeast, and a step southeast into one east. One to the right undoes that.
pub spec fn Veer.leads_to(self, from: Hex, offset: Hex, to: Hex) -> Bool {
  (q, r) = (to.q - from.q, to.r - from.r)
  match self {
    :straight => q == offset.q and r == offset.r
    :left => q == offset.q + offset.r and r == -offset.q
    :right => offset.q == q + r and offset.r == -q
  }
}

// Returns where something really lies, if it seems to the party to lie at `offset`.
pub fn Veer.true_offset(self, offset: Hex) -> Hex {
  claim @leads_to(hex.origin, offset, result)

  // A veer changes which way things seem to lie, and never how far off they are.
  claim hex.steps(result.q, result.r) == hex.steps(offset.q, offset.r)

  match self {
    :straight => offset
    :left => Hex { q: offset.q + offset.r, r: -offset.q }
    :right => Hex { q: -offset.r, r: offset.q + offset.r }
  }
}

// Returns where something seems to the party to lie, if it really lies at `offset`.
pub fn Veer.seeming_offset(self, offset: Hex) -> Hex {
  claim @true_offset(result) == offset

  match self {
    :straight => offset
    :left => Veer.right.true_offset(offset)
    :right => Veer.left.true_offset(offset)
  }
}

test "a veer turns each direction to the one beside it" {
  // The directions are listed counterclockwise.
  directions = hex.Direction.all
  for index, direction in directions {
    expect Veer.left.true_offset(direction.offset) == directions[(index + 1) % 6].offset
    expect Veer.right.true_offset(direction.offset) == directions[(index + 5) % 6].offset
  }
}
