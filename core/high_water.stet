// Says when a list or a map should give up its spare room, which it keeps as it loses items and
// has no way to report.

// A list's first allocation holds this many, so it would gain nothing by shrinking.
const least_room = 4

// The most items that it has been seen to hold since it last shrank.
pub type HighWater { mark: Size = 0 }

pub fn HighWater.new() -> HighWater { HighWater {} }

// Call this whenever it loses items, with its sizes before and after, and shrink it if that's true.
//
// It waits until more than half have gone. So shrinking copies fewer items than were dropped, and
// an item that comes and goes doesn't keep copying the others.
pub fn HighWater.should_shrink(edit self, before: Size, after: Size) -> Bool {
  @mark = max(@mark, before)
  if @mark <= max(2 * after, least_room) { return false }
  @mark = after
  true
}
