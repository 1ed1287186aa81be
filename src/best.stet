// A level's best packing, and what it takes to beat it.
pub data Best { moves: Size, is_hinted: Bool }

// Says that one packing is at least as good as another.
pub spec fn Best.is_as_good_as(self, other: Best) -> Bool {
  if @is_hinted == other.is_hinted { @moves <= other.moves } else { other.is_hinted }
}

// Returns a level's best once this packing has been made there.
pub fn after_packing(best: Best?, packing: Best) -> Best {
  claim result == packing or result == best
  claim result.is_as_good_as(packing) and if best is some(before) { result.is_as_good_as(before) }

  before = best else return packing
  is_better = (packing.is_hinted, packing.moves) < (before.is_hinted, before.moves)
  if is_better { packing } else { before }
}
