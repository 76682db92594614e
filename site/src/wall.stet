// Everything that's saved: the rules in the order that they hang, and how they'll be read.
import json { Json }
import ./accuracy { Reader }
import ./rule { Rule }

pub data Wall is Json { rules: List<Rule> = [], reader: Reader = Reader {} }

pub fn Wall.find(self, id: Int) -> read Rule? { @rules.first_where(rule => rule.id == id) }

// Does nothing if that rule has been taken down.
pub fn Wall.replace(edit self, rule: Rule) {
  if edit @rules.first_where(other => other.id == rule.id) is some(found) { found = rule }
}

// Hangs a rule at a position, or last if that's past the end. It's given a new id, which is
// returned.
pub fn Wall.hang(edit self, rule: Rule, position: Size) -> Int {
  claim every other in old @rules { other.id != result and @rules.has(other) }
  claim @rules.size == old @rules.size + 1 and @rules.has(Rule { ..rule, id: result })
  claim @reader == old @reader
  claim if position >= old @rules.size { @rules == old @rules + [Rule { ..rule, id: result }] }

  id = (@rules.map(other => other.id).max() else 0) + 1
  @rules.insert(min(position, @rules.size), Rule { ..rule, id })
  id
}

// Hangs rules after those that are there, apart from any that was hanging already. It returns how
// many it hung.
pub fn Wall.hang_missing(edit self, rules: [Rule]) -> Int {
  spec before = old @rules
  spec wanted = rules.filter(rule => not before.any(other => is_same(other, rule)))
  claim result == wanted.size and @rules.size == before.size + result
  claim @rules[..before.size] == before and @reader == old @reader
  claim every i, rule in wanted { is_same(@rules[before.size + i], rule) }
  claim every later in before.size..@rules.size {
    every earlier in 0..later { @rules[earlier].id != @rules[later].id }
  }

  missing = rules.filter(rule => not @rules.any(other => rule == Rule { ..other, id: rule.id }))
  for done, rule in missing {
    invariant @rules.size == before.size + done and @reader == old @reader
    invariant every i in 0..done { is_same(@rules[before.size + i], missing[i]) }

    _ = @hang(rule, @rules.size)
  }

  missing.size
}

// An id only tells rules apart on one wall.
spec fn is_same(one: Rule, other: Rule) -> Bool { Rule { ..one, id: 0 } == Rule { ..other, id: 0 } }

pub fn Wall.take_down(edit self, id: Int) { @rules.retain(rule => rule.id != id) }

pub fn Wall.position_of(self, id: Int) -> Size {
  @rules.find_where(rule => rule.id == id) else @rules.size
}
