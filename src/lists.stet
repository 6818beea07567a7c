// What the prelude lacks for lists.

// Whether `after` has all of `before`'s items, in order, but for the one at this place.
pub fn is_removal_at<T: Equal>(place: Int, before: [T], after: [T]) -> Bool {
  0 <= place < before.size
    and after.size == before.size - 1
    and after[..place] == before[..place]
    and after[place..] == before[place + 1..]
}
