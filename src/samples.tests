// Short ways for tests to write entries.
import ./entry { Entry, Key, Stamp }

pub fn value(key: Key, time: Int) -> Entry {
  Entry { key, stamp: Stamp { time, writer: 0 }, value: "v{time}" }
}

pub fn marker(key: Key, time: Int) -> Entry {
  Entry { key, stamp: Stamp { time, writer: 0 }, value: none }
}
