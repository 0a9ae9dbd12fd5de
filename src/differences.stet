// Works out what a session has to move, from the versions that the owners have pending.
import ./entry { Entry, Key, Stamp }
import ./run { Run }

// The stamp of each key in some data. It's exact, where a hash could hide a difference.
pub type Versions = Map<Key, Stamp>

// The keys and stamps that an owner has pending. It shares the owner's run, so it costs nothing
// until it's read, but it gives out no values.
pub type Offer { run: Run }

pub fn Offer.of(run: Run) -> Offer {
  claim every key: Key { result.get(key) == run.get(key)?.stamp }

  Offer { run }
}

pub fn Offer.get(self, key: Key) -> Stamp? { @run.get(key)?.stamp }

// Adds an owner's offer to the newest versions so far.
pub fn keep_newest(edit newest: Versions, offer: Offer) {
  claim every key: Key {
    if offer.get(key) is some(stamp) { newest.get(key) is some(kept) and not kept.is_before(stamp) }
  }

  claim every key, stamp in old newest {
    newest.get(key) is some(kept) and not kept.is_before(stamp)
  }

  claim every key, stamp in newest { offer.get(key) == stamp or (old newest).get(key) == stamp }

  entries = offer.run.entries()
  for at, entry in entries {
    invariant every done in entries[..at] {
      newest.get(done.key) is some(kept) and not kept.is_before(done.stamp)
    }

    if newest.get(entry.key) is some(kept) and not kept.is_before(entry.stamp) { continue }
    newest[entry.key] = entry.stamp
  }
}

// The keys whose newest version isn't in the offer.
pub fn lacking(offer: Offer, newest: Versions) -> List<Key> {
  claim every key: Key {
    result.has(key) == (newest.has(key) and offer.get(key) != newest.get(key))
  }

  claim every j in 0..result.size {
    every i in 0..j { result[i] != result[j] }
  }

  newest.keys().filter(key => offer.get(key) != newest.get(key))
}

// The entries are the newest versions that aren't in the offer: all of those, once each, and no
// more.
pub spec fn is_difference(entries: [Entry], offer: Offer, newest: Versions) -> Bool {
  (every entry in entries {
    newest.get(entry.key) == entry.stamp and offer.get(entry.key) != entry.stamp
  })
    and (every key, stamp in newest {
      offer.get(key) == stamp or any entry in entries { entry.key == key }
    })
    and every j in 0..entries.size {
      every i in 0..j { entries[i].key != entries[j].key }
    }
}
