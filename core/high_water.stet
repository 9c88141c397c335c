// Says when a list or a map should give up its spare room. Such a collection keeps its room as it
// loses items, and has no way to report how much it has.

// A list's first allocation holds this many items, so a list that small gains nothing by shrinking.
const least_room = 4

// The mark is the most items that the collection has been seen to hold since it last shrank.
pub type HighWater { mark: Size = 0 }

pub fn HighWater.new() -> HighWater { HighWater {} }

// Call this whenever the collection loses items, with its sizes before and after. If the answer is
// true, shrink the collection.
//
// The answer is false until more than half of the items have gone. So shrinking copies fewer items
// than were dropped, and an item that comes and goes doesn't keep copying the others.
pub fn HighWater.should_shrink(edit self, before: Size, after: Size) -> Bool {
  @mark = max(@mark, before)
  if @mark <= max(2 * after, least_room) { return false }
  @mark = after
  true
}
