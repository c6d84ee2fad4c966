import ./hierarchy { Member }

pub const places: [Text] = ["Country", "Province", "City"]
pub const retail: [Text] = ["Region", "Store", "Brand", "Product"]

pub fn member(key: Str, level: Str, parents: [Text] = []) -> Member {
  Member { key, level, parents }
}
