expect rooms_at([0, 4, 10, 18, 20], 20) == [20, 4, 10, 2, 20]

test "the labels that have room are apart, and every other is near one" (
  marks: List<u8>,
  width: u8,
) {
  places = marks.map(mark => Int(mark))
  rooms = rooms_at(places, 256)
  shown = List.filled_by(places.size, label => label).filter(label => rooms[label] > width)
  for label, place in places {
    near = shown.count(other => (places[other] - place).abs() <= width)
    expect if shown.has(label) { near == 1 } else { near >= 1 }
  }
}
