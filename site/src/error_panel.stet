// The likely reading error, as figures and as a map over the two inputs.
import ./accuracy { Aim, Estimate, Paper, Reader }
import ./design { Design }
import ./numbers
import ./range { Span }
import ./wording
import ./workshop

const cells = 14

// The map's darkest color stands for an error that's this many times its lightest's.
const contrast = 16.0

pub view ErrorPanel(design: Design, reader: Reader) {
  <section aria-labelledby="error">
    <h2 id="error">"Reading error"</h2>
    <div class="error-summary">
      <ErrorMap design={design} reader={reader}/>
      <dl>
        if design.has_useful_part() {
          <Figure
            design={design}
            label="Useful range"
            estimate={accuracy.estimate(design.chart, design.useful, reader)}
          />
        }
        <Figure
          design={design}
          label="Whole chart"
          estimate={accuracy.estimate(design.chart, design.whole(), reader)}
        />
      </dl>
    </div>
    <div class="legend">
      <span>{wording.error(design, lightest(design))}</span>
      <i></i>
      <span>{wording.error(design, lightest(design) * contrast)}</span>
    </div>
    <label class="inline">
      "Read"
      <select value={reader.aim} on.change={workshop.change_wall(wall => wall.reader.aim = value)}>
        for aim in Aim.all {
          <option value={aim.name}>"{aim.label}, {aim.slip} mm"</option>
        }
      </select>
    </label>
    <label class="inline">
      "Paper"
      <select
        value={reader.paper}
        on.change={workshop.change_wall(wall => wall.reader.paper = value)}
      >
        for paper in Paper.all { <option value={paper.name}>{paper.label}</option> }
      </select>
    </label>
  </section>
}

view Figure(design: Design, label: Str, estimate: Estimate?) {
  <div>
    <dt>{label}</dt>
    if estimate is some(found) {
      <dd class="typical">{wording.error(design, found.typical)}</dd>
      <dd class="worst">"Hardest {wording.error(design, found.worst)}"</dd>
    } else {
      <dd class="worst">"No answers on the scale"</dd>
    }
  </div>
}

// The first input runs up the map, and the second across it.
view ErrorMap(design: Design, reader: Reader) {
  (first, second) = design.whole()
  (up, across) = (design.quantity(:first).symbol, design.quantity(:second).symbol)

  <figure class="error-map">
    <div class="axis up scale-first"><Ends span={first} symbol={up}/></div>
    <svg
      viewBox="0 0 {cells} {cells}"
      shape-rendering="crispEdges"
      role="img"
      aria-label="Map of the error, by {up} and {across}"
    >
      for row in 0..cells {
        for column in 0..cells {
          (a, b) = (first.at(middle_of(cells - 1 - row)), second.at(middle_of(column)))
          error = accuracy.error_at(design.chart, a, b, reader) else continue
          shade = ((error / lightest(design)).ln() / contrast.ln()).clamp(0.0, 1.0)
          (hue, lightness) = ((150.0 - 190.0 * shade).round(), (88.0 - 58.0 * shade).round())
          <rect x={column} y={row} width="1" height="1" fill="hsl({hue} 62% {lightness}%)"/>
        }
      }
      if design.has_useful_part() {
        (top, bottom) = (on_map(first, design.useful.0.high), on_map(first, design.useful.0.low))
        (left, right) = (on_map(second, design.useful.1.low), on_map(second, design.useful.1.high))
        <rect
          class="useful-part"
          x={left}
          y={F64(cells) - top}
          width={right - left}
          height={top - bottom}
        />
      }
    </svg>
    <div class="axis across scale-second"><Ends span={second} symbol={across}/></div>
  </figure>
}

view Ends(span: Span, symbol: Str) {
  <span>{numbers.write(span.low)}</span>
  <b>{symbol}</b>
  <span>{numbers.write(span.high)}</span>
}

fn middle_of(cell: Int) -> F64 { (F64(cell) + 0.5) / F64(cells) }

fn on_map(span: Span, value: F64) -> F64 { (span.position(value) * F64(cells)).round_to(2) }

// The colors don't follow the frame, so a drag that helps can be seen to.
fn lightest(design: Design) -> F64 {
  if accuracy.is_in_percent(design.equation()) { return 0.5 }
  numbers.rounded(design.chart.span(:answer).width() / 1000.0, 1)
}
