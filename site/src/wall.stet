// Everything that's saved: the rules in the order that they hang, and how they'll be read.
import json { Json }
import ./accuracy { Reader }
import ./rule { Rule }

pub data Wall is Json { rules: List<Rule> = [], reader: Reader = Reader {} }

pub fn Wall.find(self, id: Int) -> read Rule? { @rules.first_where(rule => rule.id == id) }

// Does nothing if that rule has been taken down.
pub fn Wall.replace(edit self, rule: Rule) {
  if edit @rules.first_where(other => other.id == rule.id) is some(found) { found = rule }
}
