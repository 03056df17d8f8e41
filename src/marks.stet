// How far the journal is known to reach. Its frames can't say that, since damage to the end of the
// file takes away the very frames that would have shown it.
//
// Once a commit has been synced, it sets a mark to where it ends. A power cut may spoil the mark
// that was set last, so there are two, and they take turns.

pub type Turn = Int where 0 <= it <= 1

// A mark that can't be read is none.
pub data Marks { ends: [Size?; 2] }

// Whether a crash could have left these marks in a journal whose whole frames stop at `end`.
pub fn Marks.allow(self, end: Size) -> Bool {
  match (@ends[0], @ends[1]) {
    (some(first), some(second)) => end >= max(first, second)

    // The spoiled one was being set to a later frame's end.
    (some(other), none) | (none, some(other)) => end > other
    (none, none) => false
  }
}

// Whether the frames up to `end` are known to have been synced.
pub fn Marks.reach(self, end: Size) -> Bool { @ends[0] == end or @ends[1] == end }

// The older mark, which is the one to set next.
pub fn Marks.next_turn(self) -> Turn {
  if (@ends[0] else -1) <= (@ends[1] else -1) { 0 } else { 1 }
}

pub fn Marks.with_next(self, mark: Size?) -> Marks {
  Marks { ends: if @next_turn() == 0 { [mark, @ends[1]] } else { [@ends[0], mark] } }
}

// A crash in the commit from `start` to `end`, or in the next, isn't taken for damage. It may leave
// the mark as it was, and once the frame is synced, it may leave it set or spoiled.
pub proof fn crash_is_not_damage(marks: Marks, start: Size, end: Size, found_end: Size) {
  require marks.allow(start) and start < end and start <= found_end
  claim marks.allow(found_end)
  claim if end <= found_end {
    marks.with_next(end).allow(found_end) and marks.with_next(none).allow(found_end)
  }
}

// Once the commit that stops at `end` is marked, no journal passes that has lost any of it.
pub proof fn loss_is_noticed(marks: Marks, end: Size, found_end: Size) {
  require found_end < end
  claim not marks.with_next(end).allow(found_end)
}
