// A copy of the wall's rules, to keep or to open in another browser.
import crc
import json { Json }
import ./rule { Rule, later_fields }

pub const name = "Rule of Thumb wall.json"

// This tells whoever finds the file what it is.
const kind = "Rule of Thumb Nomograms wall"

// Damage can leave a file well formed, as when a digit changes or a field is lost, so it has a
// `checksum` too.
data Contents { kind: Text, checksum: u32, rules: List<Rule> }

Contents is Json { is_saved = true }

// It's of the rules as they're encoded again, so it doesn't depend on the file's spaces and line
// ends. But reading an old file fills in the fields that it lacks, and its checksum didn't count
// those. So they're cut out while they have their defaults. Typed text can't be mistaken for one,
// since its quotes are escaped.
fn checksum_of(rules: List<Rule>) -> u32 {
  var text = json.encode(rules)
  for field in later_fields { text = text.replace(field, "") }
  crc.crc32(0, text)
}

pub fn write(rules: List<Rule>) -> Text {
  json.encode(Contents { kind, checksum: checksum_of(rules), rules })
}

// It's none unless the whole file is sound. A Frame's own type refuses corners that are folded over
// or off the sheet.
pub fn read(text: Str) -> List<Rule>? {
  contents = json.decode_strict<Contents>(text) catch _ { return none }
  if contents.kind != kind or contents.checksum != checksum_of(contents.rules) { return none }
  contents.rules
}

pub proof fn rules_read_back(rules: List<Rule>) { claim read(write(rules)) == some(rules) }
