// A rule of thumb as its author typed it. This is what's saved, even while it's half written.
import json { Json }
import ./expression { Role }
import ./frame { Frame }
import ./nomogram { Bend, Shape }
import ./stock { Take }

// A new field here has to join `later_fields` too, or every wall's file that's been saved will seem
// damaged. The same goes for a new field of a Rule.
pub data Quantity is Json {
  symbol: Text,
  caption: Text = "",
  unit: Text = "",
  low: Text = "",
  high: Text = "",
  useful_low: Text = "",
  useful_high: Text = "",
  // Where the ruler crosses this scale, which is printed as the worked example.
  example: Text = "",
  // One to a line.
  marks: Text = "",
  // This only counts while the quantity is the answer.
  taking: Take = :as_read,
  // This only counts while a mark is drawn on its scale.
  marks_only: Bool = false,
}

// The fields that the first walls' files didn't have, each as it's encoded with its default. A
// file's checksum leaves these out.
pub const later_fields = [`,"marks":""`, `,"taking":"as_read"`, `,"marks_only":false`]

pub data Rule is Json {
  key id: Int = 0,
  title: Text = "",
  note: Text = "",
  formula: Text = "",
  // A quantity stays here when it leaves the formula, so retyping the formula loses nothing.
  quantities: List<Quantity> = [],
  shape: Shape = :straight,
  bend: Bend = 100,
  frame: Frame = frame.upright,
}

pub fn Rule.name(self) -> Text {
  if @title.is_blank() { "Untitled rule" } else { @title.trim() }
}

// A new input starts with a range, so that there's a chart as soon as there's a formula.
pub fn Rule.quantity(self, symbol: Str, role: Role) -> Quantity {
  if @quantities.first_where(quantity => quantity.symbol == symbol) is some(found) { return found }
  if role == :answer { Quantity { symbol } } else { Quantity { symbol, low: "1", high: "10" } }
}

pub fn Rule.change_quantity(edit self, symbol: Str, role: Role, make_change: fn(edit Quantity)) {
  if not @quantities.any(quantity => quantity.symbol == symbol) {
    @quantities.push(@quantity(symbol, role))
  }

  if edit @quantities.first_where(quantity => quantity.symbol == symbol) is some(found) {
    make_change(edit found)
  }
}

// A figure with this quantity's unit, as in "25 mm".
pub fn Quantity.with_unit(self, figure: Str) -> Text { "{figure} {@unit.trim()}".trim() }

// The lines that are printed over its scale.
pub fn Quantity.title(self) -> List<Text> {
  symbol = if @unit.is_blank() { @symbol } else { "{@symbol} ({@unit.trim()})" }
  if @caption.is_blank() { [symbol] } else { [@caption.trim(), symbol] }
}
