// Damage to a disk, for tests of the audit. The store's own methods are proved not to do any.
pub type Damage = relabel(Label) | lose(Key)

// Changes the newest segment in place.
pub fn damage_store(edit store: Store, damage: Damage) {
  edit segment = store.segments[store.segments.size - 1]
  match damage {
    :relabel(label) => segment.label = label
    :lose(key) =>
      segment.run = segment.run.without([segment.run.within(KeyRange { from: key, to: key + 1 })])
  }
}
