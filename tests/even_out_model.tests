// A slow, plain model of evening out. It works on the input's keys, and calls nothing of the
// package's.

import ragged { Member }

pub data Input { levels: List<Text>, members: List<Member>, records: List<Text> }

pub fn Input.member(self, key: Str) -> read Member {
  @members.first_where(member => member.key == key) else panic("no member {key}")
}

pub fn Input.level(self, key: Str) -> Int {
  @levels.find(@member(key).level) else panic("no level")
}

pub fn Input.is_under(self, key: Str, other: Str) -> Bool {
  key == other or @member(key).parents.any(parent => @is_under(parent, other))
}

pub fn Input.name(self, key: Str) -> Text { @member(key).name else key }

pub fn Input.keys(self) -> List<Text> { @members.map(member => member.key) }

// Returns the members from level `top` to level `bottom` that `key` is under, in the input's order.
pub fn Input.ancestors(self, key: Str, top: Int, bottom: Int) -> List<Text> {
  @keys().filter(other => top <= @level(other) <= bottom and @is_under(key, other))
}

// Two records should share a member at `level` exactly when this is the same for both. Where they
// have no ancestor there, it's the next thing down that decides.
pub fn Input.identity(self, key: Str, level: Int) -> (Int, List<Text>) {
  for deciding in level..@levels.size {
    if not @ancestors(key, deciding, deciding).is_empty() {
      return (deciding, @ancestors(key, 0, deciding))
    }
  }

  (@levels.size, [key])
}
