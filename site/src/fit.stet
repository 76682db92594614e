// Looks for the corners that make the useful range easiest to read.
import ./accuracy { Reader, Trial }
import ./chart { Chart }
import ./design { Design }
import ./expression { Role }
import ./frame { Corner, Frame, Handle, upright }
import ./geometry { Point, Spot }

// The rest of the chart still has to be readable, so it counts too, but for less.
const weight_of_whole = 0.15

// An input's scale has to be long enough to find a value on, which the reading error leaves out.
const weight_of_length = 0.1

const moves = [
  (1.0, 0.0), (-1.0, 0.0), (0.0, 1.0), (0.0, -1.0), (1.0, 1.0), (1.0, -1.0), (-1.0, 1.0),
  (-1.0, -1.0),
]

// It's none unless it lowers the error that's stated for the useful range.
pub fn better_frame(design: Design) -> Frame? {
  found = Goal(design).search()
  (before, after) =
    (try typical_error(design, design.chart.frame), try typical_error(design, found))
  if after < before { found } else { none }
}

fn typical_error(design: Design, frame: Frame) -> F64? {
  accuracy.estimate(Chart { ..design.chart, frame }, design.useful, Reader {})?.typical
}

// `lengths` has the ends of each input's useful part.
type Goal { useful: List<Trial>, whole: List<Trial>, lengths: List<(Spot, Spot)> }

fn Goal.new(design: Design) -> Goal {
  nomogram = design.chart.nomogram
  (first, second) = design.useful
  Goal {
    useful: accuracy.trials(nomogram, design.useful, 7),
    whole: accuracy.trials(nomogram, design.whole(), 5),
    lengths: [(Role.first, first), (Role.second, second)].filter_map(((role, span)) => {
      (try nomogram.spot(role, span.low), try nomogram.spot(role, span.high))
    }),
  }
}

fn Goal.cost(self, frame: Frame) -> F64 {
  length = @lengths.sum(((from, to)) => frame.place(from).distance_to(frame.place(to)).ln())
  log_error(@useful, frame) + weight_of_whole * log_error(@whole, frame) - weight_of_length * length
}

// Logarithms stop one hopeless reading, such as that of 0 on a scale of squares, from outweighing
// all the rest.
fn log_error(trials: [Trial], frame: Frame) -> F64 {
  errors = trials.map(trial => trial.error(frame)).filter(error => error.is_finite())
  errors.sum(error => error.ln()) / F64(max(errors.size, 1))
}

// The search starts from upright, so that a chart gets the same fit however it has been dragged.
fn Goal.search(self) -> Frame {
  var best = upright
  for stride in [256.0, 128.0, 64.0, 32.0, 16.0] {
    for _ in 0..12 {
      next = @improved(best, stride)
      if next == best { break }
      best = next
    }
  }

  best
}

// Tries each corner in each direction, and keeps the moves that help by enough to notice.
fn Goal.improved(self, start: Frame, stride: F64) -> Frame {
  var best = start, lowest = @cost(start)
  for handle in Handle.all {
    for (x, y) in moves {
      target = best.corner(handle).point().plus(Point { x, y }.times(stride))
      moved = best.with_corner(handle, Corner.near(target)) else continue
      cost = @cost(moved)
      if cost < lowest - 1e-3 { (best, lowest) = (moved, cost) }
    }
  }

  best
}
