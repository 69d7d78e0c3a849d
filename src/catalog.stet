// Tells apart things that hold known values of any size. A Map or a Set only suits those whose size
// is limited, since its hash takes time for each item of a list, and runs out of stack on a long
// one.

pub trait Digested: Equal + Copy + Owned {
  // Equal things have the same digest, and others seldom do.
  digest(self) -> u64 uses nothing

  // This is `==`, for lists of any length.
  is_same_as(self, other: Self) -> Bool uses nothing
    claim result == (self == other)
}

// An entry's number is its position in `entries`.
pub type Catalog<T: Digested> {
  pub readonly entries: List<T> = [],
  by_digest: Map<u64, List<Size>> = Map(),
}
  claim every number, entry in @entries {
    @by_digest.get(entry.digest()) is some(alike) and alike.has(number)
  }
  claim every number, entry in @entries {
    every earlier in 0..number { @entries[earlier] != entry }
  }

pub fn Catalog.new() -> Catalog<T> {
  claim result.entries.is_empty()

  Catalog {}
}

pub fn Catalog.number_of(self, wanted: T) -> Size? {
  claim if result is some(number) {
    @entries.get(number) == wanted
  } else {
    not @entries.has(wanted)
  }

  for number in try @by_digest.get(wanted.digest()) {
    if @entries[number].is_same_as(wanted) { return number }
  }

  none
}

// Returns whether it's new.
pub fn Catalog.add(edit self, entry: T) -> Bool {
  claim result == not (old @entries).has(entry)
  claim @entries == if result { old @entries + [entry] } else { old @entries }

  if @number_of(entry) is not none { return false }
  @by_digest.get_or_insert(entry.digest(), []).push(@entries.size)
  @entries.push(entry)
  true
}
