// How far the journal is known to reach. Its frames can't say that, since damage to the end of the
// file takes away the very frames that would have shown it.
//
// Each commit sets a mark to where it starts, as all before that has been synced. A power cut may
// spoil the mark that's being written, so there are two, and they take turns.

pub type Turn = Int where 0 <= it <= 1

// A mark that can't be read is none.
pub data Marks { ends: [Size?; 2] }

// Whether a crash could have left these marks in a journal whose whole frames stop at `end`.
pub fn Marks.allow(self, end: Size) -> Bool {
  match (@ends[0], @ends[1]) {
    (some(first), some(second)) => end >= max(first, second)

    // The spoiled one was being set to a later frame's end.
    (some(other), none) | (none, some(other)) => end > other
    (none, none) => false
  }
}

// Which mark to set to `end`, or none if one is there already.
pub fn Marks.turn_for(self, end: Size) -> Turn? {
  if @ends[0] == end or @ends[1] == end { return none }
  if (@ends[0] else -1) <= (@ends[1] else -1) { 0 } else { 1 }
}

pub fn Marks.replacing(self, turn: Turn, mark: Size?) -> Marks {
  Marks { ends: if turn == 0 { [mark, @ends[1]] } else { [@ends[0], mark] } }
}

// The marks after a commit that starts at `end`.
pub fn Marks.raised_to(self, end: Size) -> Marks {
  if @turn_for(end) is some(turn) { @replacing(turn, end) } else { self }
}

// A crash in the commit that starts at `end` isn't taken for damage, whether it leaves the mark as
// it was, set or spoiled, and whether or not the commit's own frame is whole.
pub proof fn crash_is_not_damage(marks: Marks, end: Size, found_end: Size) {
  require marks.allow(end) and end <= found_end
  claim marks.allow(found_end) and marks.raised_to(end).allow(found_end)
  claim if marks.turn_for(end) is some(turn) { marks.replacing(turn, none).allow(found_end) }
}

// After the commit that starts at `end`, no journal passes that has lost an earlier one.
pub proof fn loss_is_noticed(marks: Marks, end: Size, found_end: Size) {
  require marks.allow(end) and found_end < end
  claim not marks.raised_to(end).allow(found_end)
}
