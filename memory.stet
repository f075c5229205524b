// Giving memory back, so that what a vector holds depends on what it stores now. Entries are only
// ever removed through this part, whose small helpers are inline so that a write pays for no call.

part of sparse

// Spare room is given back at the marks 43, 86, 172 and so on, each twice the last. Then no list
// has room for more than four times its entries, or for a few dozen.
//
// The marks are fixed because a list can't tell its capacity, and a vector can't keep its peak in a
// field that `==` ignores and still be a key. So a run that keeps crossing one mark copies the
// entries each time, and this number keeps the marks away from round numbers and powers of two.
const first_mark = 43

inline fn marks_reached(count: Size) -> Int { (count / first_mark).bit_width() }

// Gives back a list's spare room if a mark lies between its size and `room`, which is how many
// entries it's known to have room for.
fn trim<T: Owned>(edit entries: List<T>, room: Size) {
  claim identical(entries, old entries)

  if marks_reached(entries.size) < marks_reached(room) { entries.shrink_to_fit() }
}

inline fn remove_entry<T: Owned>(edit entries: List<T>, index: Int) {
  require 0 <= index < entries.size

  room = entries.size
  _ = entries.remove(index)
  trim(edit entries, room)
}

// Replaces the entries from one index up to but not including another.
inline fn replace_entries<T: Owned>(
  edit entries: List<T>,
  first: Int,
  after: Int,
  take added: List<T>,
) {
  require 0 <= first <= after <= entries.size

  room = entries.size
  entries.replace_range(first, after, added)
  trim(edit entries, room)
}

// A caller's list or text may have been cut short, and still have all the room that it once needed.
// Moving it into an entry would keep that room, but a copy has none.
inline fn without_spare_room<T: Copy + Owned>(value: T) -> T { copy value }
