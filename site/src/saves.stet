// The texts in the browser's storage that hold the year being played and the past years. A year
// moves from one to the other, so they have to change together.

pub const year_key = "mosaic-road-crew"
pub const past_key = "mosaic-road-crew-past"

// This is empty if nothing has been saved, as in a browser that allows no storage.
pub fn stored() -> Map<Text, Text> {
  var texts = Map<Text, Text>()
  for key in [year_key, past_key] {
    if Storage.get(:local, key) is some(text) { texts[key] = text }
  }

  texts
}

// Stores each text under its key. If there's no room for them all, it changes nothing and returns
// false.
pub fn store_all(texts: Map<Text, Text>) -> Bool {
  // Those that grow go first, so that taking a write back never needs room.
  var writes = texts.map((key, text) => (key, text, Storage.get(:local, key)))
  writes.sort_by(((_, text, before)) => text.size <= (before?.size else 0))
  for index, (key, text, _) in writes {
    if Storage.set(:local, key, text) { continue }
    for (written, _, before) in writes[..index] { _ = Storage.set(:local, written, before) }
    return false
  }

  true
}
