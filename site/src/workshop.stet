// The page's state: the wall of rules, and the one that's on the drawing board.
import storage
import extra/undo { History }
import ./design { Design, Outcome }
import ./expression { Role }
import ./formula
import ./frame { Frame }
import ./rule { Quantity, Rule }
import ./samples
import ./wall { Wall }

const glide_milliseconds = 450.0

data LastShown { rule_id: Int, design: Design?, names: List<Text> }

// Undo goes back to where a change was made, so that it can be seen to happen.
data Snapshot { wall: Wall, open_id: Int, screen: Screen }

pub table Screen | label: Str {
  board          | "Drawing board"
  wall           | "The wall"
}

pub var screen = Screen.board

live saved =
  storage.slot("wall", Wall { rules: samples.rules }, on.outside_change: forget_history())

live open_id = storage.slot("open rule", 1, area: :tab)

pub live wall = @saved.value
pub live is_unreadable = @saved.is_unreadable
live saved_rule: Rule? = @wall.find(@open_id.value) else @wall.rules.first()

pub live rules_in_view: List<Rule> = if @screen == :board and @saved_rule is some(rule) {
  [rule]
} else {
  @wall.rules
}

// The rule as it is in the middle of a drag. It's only saved when the drag ends.
var dragged: Rule? = none

// Where the corners are drawn while they're on their way to where they've been saved.
var gliding: Frame? = none

pub live is_dragging = @dragged is not none

pub live rule: Rule? =
  @dragged else @saved_rule.map(rule => Rule { ..rule, frame: @gliding else rule.frame })

live outcome = if @rule is some(rule) { Outcome.of(rule) } else { Outcome.refused("") }
pub live design: Design? = if @outcome is :drawn(design) { design } else { none }
pub live problem: Text? = if @outcome is :refused(message) { message } else { none }

// A formula is wrong for most of the time that it's being typed. So that the page doesn't jump
// about meanwhile, it goes on showing what it last could.
var last_shown: LastShown? = none
live remembered: LastShown? = if @last_shown?.rule_id == @rule?.id { @last_shown } else { none }

pub live shown_design: Design? = @design else @remembered?.design

pub live names: List<Text> = formula.read(@rule?.formula else "").names catch _ {
  @remembered?.names else []
}

var history = History<Snapshot>.new(max_steps: 200)
var adjusted_at: Moment? = none

pub live can_undo = @history.can_undo()
pub live can_redo = @history.can_redo()

pub fn show(screen: Screen) {
  settle()
  (@screen, @adjusted_at) = (screen, none)
}

pub fn open(id: Int) {
  @open_id.set(id)
  show(:board)
}

// Makes a change that Undo takes back in one step.
pub fn change_wall<R: Owned>(
  make_change: pure fn(edit Wall) -> R,
  joins_last_step: Bool = false,
) -> R {
  settle()

  // A rule that's hung may get the id of one that was taken down, and mustn't get its chart too.
  if @last_shown is some(last) and @wall.find(last.rule_id) is none { @last_shown = none }

  before = snapshot()
  made = @saved.change(make_change)
  if @wall != before.wall {
    if not joins_last_step { @history.record(before) }
    @adjusted_at = none
  }

  made
}

pub fn change(make_change: fn(edit Rule), joins_last_step: Bool = false) {
  var changed = copy @saved_rule else return
  make_change(edit changed)
  @last_shown = LastShown { rule_id: changed.id, design: @shown_design, names: @names }
  change_wall(wall => wall.replace(changed), joins_last_step)
}

// Makes one of a run of small changes, as typing does. Undo takes back the whole run.
pub fn adjust(make_change: fn(edit Rule)) {
  (now, before) = (Clock.now(), @saved_rule)
  change(make_change, joins_last_step: @adjusted_at is some(last) and now - last < 1s)
  if @saved_rule != before { @adjusted_at = now }
}

pub fn adjust_quantity(role: Role, make_change: fn(edit Quantity)) {
  symbol = @names.get(Int(role)) else return
  adjust(rule => rule.change_quantity(symbol, role, make_change))
}

// The new corners are saved at once, and the drawing catches up with them.
pub fn move_corners(to: Frame) {
  from = @rule?.frame else return
  change(rule => rule.frame = to)
  if not Window.matches_media("(prefers-reduced-motion: reduce)") { glide(from, to) }
}

action glide(from: Frame, to: Frame) {
  restart if running

  @gliding = from
  start = await Window.next_frame()
  loop {
    share = (await Window.next_frame() - start) / glide_milliseconds
    if share >= 1.0 { break }
    if from.toward(to, share * share * (3.0 - 2.0 * share)) is some(frame) { @gliding = frame }
  }

  @gliding = none
}

pub fn begin_drag() {
  settle()
  @dragged = @saved_rule
}

// Does nothing once the drag has been canceled.
pub fn drag(make_change: fn(edit Rule)) {
  if edit @dragged is some(rule) { make_change(edit rule) }
}

pub fn end_drag() {
  dropped = @dragged.take() else return
  change(rule => rule = dropped)
}

// Drops any drag or glide, and shows the rule as it's saved.
pub fn settle() {
  glide.stop()
  (@dragged, @gliding) = (none, none)
}

pub fn undo() {
  var now = snapshot()
  if @history.undo(edit now) { restore(now) }
}

pub fn redo() {
  var now = snapshot()
  if @history.redo(edit now) { restore(now) }
}

fn snapshot() -> Snapshot {
  Snapshot { wall: @wall, open_id: @open_id.value, screen: @screen }
}

fn restore(earlier: Snapshot) {
  @saved.set(earlier.wall)
  @open_id.set(earlier.open_id)
  show(earlier.screen)
}

// Once another tab has changed the wall, Undo would erase its work.
fn forget_history() {
  settle()
  @history.clear()
  @adjusted_at = none
}
