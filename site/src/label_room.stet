// Decides which of an axis's labels give way when they don't all fit.

// Sets labels down one at a time, beginning with the first, and then always taking the one that's
// farthest from those already down. That distance is its room, and the first has `whole`.
//
// So at any width, the labels that have enough room don't crowd each other, and each of the rest is
// close to one of them.
pub fn rooms_at(places: [Int], whole: Int) -> List<Int> {
  var rooms = List.filled(places.size, whole)
  var waiting = List.filled_by(places.size, label => label)
  while waiting.min_by(label => (-rooms[label], label)) is some(farthest) {
    next = copy farthest
    waiting.retain(label => label != next)
    for label in waiting {
      rooms[label] = min(rooms[label], (places[label] - places[next]).abs())
    }
  }

  rooms
}
