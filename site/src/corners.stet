// The four handles that reshape the chart, over a grid that shows what they're doing to it.
import ./frame { Frame, Handle }
import ./geometry { Point, Spot, Stroke }
import ./ink
import ./pin { Pin }
import ./sheet
import ./workshop

const cells = 8

// An arrow key moves a corner by 2 mm.
const key_step = 20.0

pub view Corners(frame: Frame) {
  <svg class="overlay" viewBox="0 0 {sheet.width} {sheet.height}" aria-hidden="true">
    <path class="grid" d={ink.path_of(grid_lines(frame))}/>
    <path class="stems" d={ink.path_of(Handle.all.map(handle => stem(frame, handle)))}/>
  </svg>
  for handle in Handle.all {
    <Pin
      class="corner"
      aria-label={handle.label}
      at={frame.handle_at(handle)}
      on.drag={workshop.drag(
        rule => rule.frame = rule.frame.dragged(handle, value.minus(handle.offset))
      )}
      on.arrow={nudge(handle, value)}
    />
  }
}

fn nudge(handle: Handle, step: Point) {
  workshop.adjust(rule => {
    target = rule.frame.corner(handle).point().plus(step.times(key_step))
    rule.frame = rule.frame.dragged(handle, target)
  })
}

fn stem(frame: Frame, handle: Handle) -> Stroke {
  Stroke { from: frame.corner(handle).point(), to: frame.handle_at(handle) }
}

fn grid_lines(frame: Frame) -> List<Stroke> {
  List.filled_by(cells + 1, i => F64(i) / F64(cells)).flat_map(share => [
    Stroke {
      from: frame.place(Spot { x: share, y: 0.0 }),
      to: frame.place(Spot { x: share, y: 1.0 }),
    },
    Stroke {
      from: frame.place(Spot { x: 0.0, y: share }),
      to: frame.place(Spot { x: 1.0, y: share }),
    },
  ])
}
