// The controls for the chart's shape.
import icons { Icon }
import widgets/toasts
import ./design { Design }
import ./equation { Equation }
import ./fit
import ./frame
import ./nomogram { Shape, is_allowed }
import ./rule { Rule }
import ./workshop { adjust, change }

pub view LayoutPanel(rule: Rule, design: Design) {
  shape = design.chart.nomogram.shape()

  <section aria-labelledby="layout">
    <h2 id="layout">"Layout"</h2>
    <div class="shapes" role="group" aria-label="Shape">
      for choice in Shape.all {
        <button
          type="button"
          aria-pressed={choice == shape}
          disabled={not is_allowed(choice, design.equation())}
          on.click={change(it => it.shape = choice)}
        >
          <svg viewBox="0 0 40 30" aria-hidden="true"><path d={outline(choice)}/></svg>
          {choice.label}
        </button>
      }
    </div>
    if limitation(design.equation()) is some(text) { <p class="hint limitation">{text}</p> }
    if shape == :circular {
      <label class="inline">
        "Bend"
        <input
          type="range"
          min="10"
          max="100"
          value={rule.bend}
          on.input={adjust(it => it.bend = value)}
        />
      </label>
    }
    <div class="buttons">
      <button type="button" on.click={fit_corners(design)}>
        <Icon name={icons.wand_sparkles}/>"Fit for me"
      </button>
      <button
        type="button"
        disabled={rule.frame == frame.upright}
        on.click={workshop.move_corners(frame.upright)}
      >
        <Icon name={icons.square}/>"Square up"
      </button>
    </div>
    <p class="hint">"Drag the four brass pins. The answers stay in line."</p>
  </section>
}

fn fit_corners(design: Design) {
  best = fit.better_frame(design) else return toasts.show("No better fit was found for this shape.")
  workshop.move_corners(best)
}

table outline(shape: Shape) -> Str {
  :straight => "M7 2v26M20 2v26M33 2v26"
  :circular => "M15 2a14 14 0 0 0 0 26M20 2v26M25 2a14 14 0 0 1 0 26"
  :slanted  => "M7 2v26M12 24 28 6M33 2v26"
}

fn limitation(equation: Equation) -> Str? {
  if equation.slant is none { return "A sum has no slanted chart." }
  if equation.sum is none {
    return "The other shapes need a plain sum, or a product whose ranges are above zero."
  }

  none
}
