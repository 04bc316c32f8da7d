// A search that the maps from block numbers share.

// A map's blocks among first..end, in rising order. It looks through that range or the map,
// whichever is smaller.
pub fn blocks_in<V>(map: Map<Size, V>, first: Size, end: Size) -> List<Size> {
  claim every block: Size {
    result.has(block) == (first <= block < end and map.has(block))
  }

  claim every at, block in result { not result[..at].has(block) }

  if end - first > map.size {
    return map.keys().filter(block => first <= block < end).sorted()
  }

  var found = List<Size>()
  for block in first..end {
    if map.has(block) { found.push(block) }
  }

  found
}
