// The committed records.

// A record's new value, which is none if the record was deleted.
pub data Change { key: Text, value: Text? }

pub type Catalog { pub readonly values: Map<Text, Text> = Map() }

pub fn Catalog.new() -> Catalog { Catalog {} }

pub fn Catalog.apply(edit self, change: Change) {
  if change.value is some(value) {
    @values[change.key] = value
  } else {
    @values.swap_remove(change.key)
  }
}
