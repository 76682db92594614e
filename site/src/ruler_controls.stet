// The ruler on the screen, and the fields that place it.
import ./accuracy
import ./design { Design }
import ./expression { Role, inputs }
import ./geometry { Point }
import ./ink
import ./numbers
import ./pin { Pin }
import ./ruler { Ruler, input_set_by }
import ./sheet
import ./wording
import ./workshop

pub view RulerOnSheet(design: Design) {
  laid = Ruler.of(design) else return
  (from, to) = laid.ends(design, 150.0)

  <svg class="overlay" viewBox="0 0 {sheet.width} {sheet.height}" aria-hidden="true">
    <path class="ruler" d={ink.path_through([from, to])}/>
  </svg>
  for role in Role.all {
    point = laid.point(design, role) else continue
    <Pin
      class="marker scale-{role.name}"
      aria-label="Ruler at {design.quantity(role).symbol}"
      at={point}
      on.drag={pull(design, laid, role, value)}
      on.arrow={step(design, laid, role, value)}
    />
  }
}

fn pull(design: Design, laid: Ruler, pin: Role, place: Point) {
  value = laid.pulled(design, pin, place) else return
  input = input_set_by(pin)
  workshop.drag(
    rule => rule.change_quantity(design.quantity(input).symbol, input, it => it.example = "{value}")
  )
}

fn step(design: Design, laid: Ruler, pin: Role, direction: Point) {
  value = laid.stepped(design, pin, direction) else return
  workshop.adjust_quantity(input_set_by(pin), it => it.example = "{value}")
}

pub view RulerPanel(design: Design) {
  <section aria-labelledby="ruler">
    <h2 id="ruler">"Ruler"</h2>
    <div class="known">
      for role in inputs {
        quantity = design.quantity(role)
        <label class="scale-{role.name}">
          <var>{quantity.symbol}</var>
          <input
            aria-label="{quantity.symbol} on the ruler"
            autocapitalize="off"
            placeholder={ruler.crossing(design, role).map(numbers.write) else ""}
            value={quantity.example}
            on.input={workshop.adjust_quantity(role, it => it.example = value)}
          />
        </label>
      }
    </div>
    <p class="reading" role="status"><Reading design={design}/></p>
  </section>
}

view Reading(design: Design) {
  for input in inputs {
    symbol = design.quantity(input).symbol
    has_names = design.marks(input).any(mark => mark.name is not none)
    or_name = if has_names { ", or the name of a mark on its scale" } else { "" }
    match ruler.crossing(design, input) {
      none => "{symbol} has to be a number from {design.chart.span(input).text()}{or_name}. "
      some(value) => if design.chart.point(input, value) is none {
        "The formula has no place for {symbol} = {numbers.write(value)}. "
      }
    }
  }

  laid = Ruler.of(design) else return

  if laid.answer is some(answer) {
    error = accuracy.error_at(design.chart, laid.first, laid.second, workshop.wall.reader)
    <strong class="scale-answer">{wording.answer(design, answer)}</strong>
    if error is some(size) {
      " " <span>{wording.error_after_answer(design, size)}</span>
    }
    if wording.advice(design, answer) is some(sentence) {
      " " <b class="advice scale-answer">{sentence}</b>
    }
    if error is some(size) and wording.warning(design, answer, size) is some(sentence) {
      " " <small class="close-call">{sentence}</small>
    }
  } else {
    "The ruler misses the scale of {design.quantity(:answer).symbol}."
  }
}
