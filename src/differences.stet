// Works out what a session has to move, from the versions that the owners have pending.
import ./entry { Key, Stamp }
import ./run { Run }

// The stamp of each key in some data. It's exact, where a hash could hide a difference.
pub type Versions = Map<Key, Stamp>

pub fn versions_of(run: Run) -> Versions {
  claim every entry in run.entries { result.get(entry.key) == entry.stamp }
  claim every key, stamp in result {
    run.entries.any(entry => entry.key == key and entry.stamp == stamp)
  }

  Map.of(run.entries, entry => (entry.key, entry.stamp))
}

// Adds an owner's offer to the newest versions so far.
pub fn keep_newest(edit newest: Versions, offer: Versions) {
  claim every key, stamp in offer { newest.get(key) is some(kept) and not kept.is_before(stamp) }
  claim every key, stamp in old newest {
    newest.get(key) is some(kept) and not kept.is_before(stamp)
  }

  claim every key, stamp in newest { offer.get(key) == stamp or (old newest).get(key) == stamp }

  for key, stamp in offer {
    if newest.get(key) is some(kept) and not kept.is_before(stamp) { continue }
    newest[key] = stamp
  }
}

// The keys whose newest version isn't in the offer.
pub fn lacking(offer: Versions, newest: Versions) -> List<Key> {
  claim every key: Key {
    result.has(key) == (newest.has(key) and offer.get(key) != newest.get(key))
  }

  newest.keys().filter(key => offer.get(key) != newest.get(key))
}
