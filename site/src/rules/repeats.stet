// Finds the parameters that share a name.
import ./pieces { Part, Piece }
import ./scheme { without_breaks }

// A server decodes names before it compares them, so "%69d" repeats "id".
pub data Key { part: Part, name: List<u8> }

pub fn Key.of(piece: Piece) -> Key? {
  if not piece.is_parameter() { return none }

  name = if piece.name.is_empty() { piece.value[..] } else { piece.name.trim_suffix("=") }
  Key { part: piece.part, name: without_breaks(name).percent_decode_lenient(plus_is_space: true) }
}

// Returns the positions at which each key is found.
pub fn places_by_key(keys: [Key?]) -> Map<Key, List<Int>> {
  claim every key, places in result { are_in_order(places, key, keys) }
  claim every at, entry in keys {
    if entry is some(key) { is_listed(result, key, at) }
  }

  var found = Map<Key, List<Int>>()
  for at, entry in keys {
    invariant every key, places in found { are_in_order(places, key, keys[..at]) }
    invariant every earlier in 0..at {
      if keys[earlier] is some(key) { is_listed(found, key, earlier) }
    }

    if entry is some(key) { found.get_or_insert(key, []).push(at) }
  }

  found
}

spec fn are_in_order(places: [Int], key: Key, keys: [Key?]) -> Bool {
  (every place in places { 0 <= place < keys.size and keys[place] == key })
    and every at in 1..places.size { places[at - 1] < places[at] }
}

spec fn is_listed(found: Map<Key, List<Int>>, key: Key, place: Int) -> Bool {
  found.get(key) is some(places) and places.has(place)
}
