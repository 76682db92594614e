// The page's state: the wall of rules, and the one that's on the drawing board.
import storage
import ./accuracy { Reader }
import ./design { Design }
import ./expression { Role }
import ./formula
import ./rule { Quantity, Rule }
import ./samples
import ./wall { Wall }

type Outcome = drawn(Design) | refused(Text)

live saved = storage.slot("wall", Wall { rules: samples.rules }, on.outside_change: cancel_drag())
live open_id = storage.slot("open rule", 1, area: :tab)

pub live wall = @saved.value
live saved_rule: Rule? = @wall.find(@open_id.value) else @wall.rules.first()

// The rule as it is in the middle of a drag. It's only saved when the drag ends.
var dragged: Rule? = none

pub live is_dragging = @dragged is not none
pub live rule: Rule? = @dragged else @saved_rule

live outcome = if @rule is some(rule) { check(rule) } else { Outcome.refused("") }
pub live design: Design? = if @outcome is :drawn(design) { design } else { none }
pub live problem: Text? = if @outcome is :refused(message) { message } else { none }

// A formula is wrong for most of the time that it's being typed. So that the page doesn't jump
// about meanwhile, it goes on showing what it last could.
var last_design: Design? = none
var last_names: List<Text> = []

pub live shown_design: Design? = @design else @last_design
pub live names: List<Text> = formula.read(@rule?.formula else "").names catch _ { @last_names }

fn check(rule: Rule) -> Outcome {
  :drawn(Design(rule) catch problem { return :refused(problem.message) })
}

pub fn change(make_change: fn(edit Rule)) {
  cancel_drag()
  var changed = copy @saved_rule else return
  make_change(edit changed)
  (@last_design, @last_names) = (@shown_design, @names)
  @saved.change(wall => wall.replace(changed))
}

pub fn change_quantity(role: Role, make_change: fn(edit Quantity)) {
  symbol = @names.get(Int(role)) else return
  change(rule => rule.change_quantity(symbol, role, make_change))
}

pub fn set_reader(reader: Reader) { @saved.change(wall => wall.reader = reader) }

pub fn begin_drag() { @dragged = @rule }

// Does nothing once the drag has been canceled.
pub fn drag(make_change: fn(edit Rule)) {
  if edit @dragged is some(rule) { make_change(edit rule) }
}

pub fn end_drag() {
  dropped = @dragged.take() else return
  change(rule => rule = dropped)
}

pub fn cancel_drag() { @dragged = none }
