// Works out what a session has to move, from the versions that the owners have pending.
import ./entry { Entry, Key, Stamp, Version }
import ./run { Run }

// The stamp of each key in some data. It's exact, where a hash could hide a difference.
pub type Versions = Map<Key, Stamp>

pub spec fn is_newer(version: Version, than: Versions) -> Bool {
  if than.get(version.key) is some(stamp) { stamp.is_before(version.stamp) } else { true }
}

pub fn versions_of(run: Run) -> Versions {
  claim every entry in run.entries() { result.get(entry.key) == entry.stamp }
  claim every key, stamp in result {
    run.entries().any(entry => entry.key == key and entry.stamp == stamp)
  }

  Map.of(run.entries(), entry => (entry.key, entry.stamp))
}

// Adds an owner's offer to the newest versions so far.
pub fn keep_newest(edit newest: Versions, offer: Versions) {
  claim every key, stamp in offer { newest.get(key) is some(kept) and not kept.is_before(stamp) }
  claim every key, stamp in old newest {
    newest.get(key) is some(kept) and not kept.is_before(stamp)
  }

  claim every key, stamp in newest { offer.get(key) == stamp or (old newest).get(key) == stamp }

  for key, stamp in offer {
    if newest.get(key) is some(kept) and not kept.is_before(stamp) { continue }
    newest[key] = stamp
  }
}

// The keys whose newest version isn't in the offer.
pub fn lacking(offer: Versions, newest: Versions) -> List<Key> {
  claim every key: Key {
    result.has(key) == (newest.has(key) and offer.get(key) != newest.get(key))
  }

  claim every j in 0..result.size {
    every i in 0..j { result[i] != result[j] }
  }

  newest.keys().filter(key => offer.get(key) != newest.get(key))
}

// The entries are the newest versions that aren't in the offer: all of those, once each, and no
// more.
pub spec fn is_difference(entries: [Entry], offer: Versions, newest: Versions) -> Bool {
  (every entry in entries {
    newest.get(entry.key) == entry.stamp and offer.get(entry.key) != entry.stamp
  })
    and (every key, stamp in newest {
      offer.get(key) == stamp or any entry in entries { entry.key == key }
    })
    and every j in 0..entries.size {
      every i in 0..j { entries[i].key != entries[j].key }
    }
}
