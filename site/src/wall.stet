// Everything that's saved: the rules in the order that they hang, and how they'll be read.
import json { Json }
import ./accuracy { Reader }
import ./rule { Rule }

pub data Wall is Json { rules: List<Rule> = [], reader: Reader = Reader {} }

pub fn Wall.find(self, id: Int) -> read Rule? { @rules.first_where(rule => rule.id == id) }

// Does nothing if that rule has been taken down.
pub fn Wall.replace(edit self, rule: Rule) {
  if edit @rules.first_where(other => other.id == rule.id) is some(found) { found = rule }
}

// Hangs a rule at a position, or last if that's past the end. It's given a new id, which is
// returned.
pub fn Wall.hang(edit self, rule: Rule, position: Size) -> Int {
  claim every other in old @rules { other.id != result and @rules.has(other) }
  claim @rules.size == old @rules.size + 1 and @rules.has(Rule { ..rule, id: result })

  id = (@rules.map(other => other.id).max() else 0) + 1
  @rules.insert(min(position, @rules.size), Rule { ..rule, id })
  id
}

pub fn Wall.take_down(edit self, id: Int) { @rules.retain(rule => rule.id != id) }

pub fn Wall.position_of(self, id: Int) -> Size {
  @rules.find_where(rule => rule.id == id) else @rules.size
}
