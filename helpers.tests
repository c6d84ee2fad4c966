import ./hierarchy { Member }

pub const places: [Str] = ["Country", "Province", "City"]

pub fn member(key: Str, level: Str, parents: [Str] = []) -> Member {
  Member { key, level, parents: parents.map(parent => copy parent) }
}
