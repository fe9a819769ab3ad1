// What the prelude's lists lack.

// Returns each position in a list of this many items, from 0 up.
pub fn positions(count: Size) -> List<Size> {
  claim result.size == count and every i, position in result { position == i }

  List.filled_by(count, position => Size(position))
}
