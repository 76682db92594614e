// The sheet that's printed: 190 by 255 mm, which fits both A4 and Letter. It's styled by attributes
// alone, so that it looks the same when it's saved as a file.
import ./accuracy { Reader }
import ./design { Design }
import ./expression { Role }
import ./formula { Formula }
import ./ink
import ./lettering
import ./name { Name, name_size }
import ./naming { Names }
import ./ruler { Ruler }
import ./typeset
import ./wording
import ./words { Words }

pub const width = 1900.0
pub const height = 2550.0

const middle = width / 2.0
const line_width = 1780.0
const serif: Literal = "'Times New Roman', 'Liberation Serif', Times, serif"

pub view Sheet(design: Design, reader: Reader) {
  live drawing = design.drawing()
  live names = Names(design, @drawing)

  <svg
    class="sheet"
    viewBox="0 0 {width} {height}"
    width="{(width * reader.paper.zoom / 10.0).round()}mm"
    height="{(height * reader.paper.zoom / 10.0).round()}mm"
    role="img"
    aria-label="Nomogram: {design.title}"
    font-family="Helvetica, Arial, 'Liberation Sans', sans-serif"
    text-anchor="middle"
    fill={ink.black}
  >
    <rect
      x="6"
      y="6"
      width={width - 12.0}
      height={height - 12.0}
      fill="none"
      stroke={ink.black}
      stroke-width="5"
    />
    <Heading design={design}/>
    <Example design={design}/>
    for role in Role.all { <Marks role={role} names={@names}/> }
    for scale in @drawing.scales {
      <g data-scale={scale.role.name} fill={ink.of_scale(scale.role)}>
        <g fill="none" stroke={ink.of_scale(scale.role)} stroke-linejoin="round">
          if design.useful_part(scale.role) is some(part) {
            <path
              class="useful"
              d={ink.path_through(design.chart.line(scale, part))}
              stroke-width="30"
              opacity="0.17"
            />
          }
          <path
            class="spine"
            d={ink.path_through(design.chart.line(scale, design.chart.span(scale.role)))}
            stroke-width="4"
            stroke-linecap="round"
          />
          <path class="ticks" d={ink.path_of(@drawing.tick_strokes(scale))} stroke-width="2.4"/>
        </g>
        for i, words in @drawing.words.filter(words => words.role == scale.role) key i {
          <Label words={words}/>
        }
      </g>
    }
    <Footing design={design} reader={reader}/>
  </svg>
}

// A stroke's wedge tells it from a tick without color.
view Marks(role: Role, names: Names) {
  notches = names.notches.filter(notch => notch.role == role)

  if notches.is_empty() { return }

  <g data-marks={role.name} fill={ink.of_scale(role)}>
    <path
      class="marks"
      d={ink.path_of(notches.map(notch => notch.stroke()))}
      stroke={ink.of_scale(role)}
      stroke-width="3.5"
    />
    <path class="wedges" d={notches.map(notch => ink.path_through(notch.wedge())).join("")}/>
    for i, name in names.printed.filter(name => name.notch.role == role) key i {
      <MarkName name={name}/>
    }
  </g>
}

// Italics tell a mark's value from a tick's number.
view MarkName(name: Name) {
  if name.leader is some(leader) {
    <path
      class="mark-leader"
      d={ink.path_of([leader])}
      stroke={ink.of_scale(name.notch.role)}
      stroke-width="1.6"
    />
  }
  <text
    class="mark-name"
    x={name.origin().x.round_to(1)}
    y={name.origin().y.round_to(1)}
    text-anchor={name.anchor().name}
    font-size={name_size}
    font-style="italic"
    stroke="white"
    stroke-width="6"
    stroke-linejoin="round"
    paint-order="stroke"
  >
    {name.notch.mark.label()}
  </text>
}

view Example(design: Design) {
  laid = Ruler.of(design) else return
  sentence = wording.example(design, laid) else return
  (from, to) = laid.ends(design, 0.0)

  <path
    class="example-line"
    d={ink.path_through([from, to])}
    stroke={ink.black}
    stroke-width="2.4"
    stroke-dasharray="18 12"
  />
  <Line words={sentence} y={2270.0} size={36.0} class="example"/>
}

view Footing(design: Design, reader: Reader) {
  (typical, worst) = wording.reading_error(design, reader)
  bar = 500.0 / reader.paper.zoom

  <path d="M6 2165H{width - 6.0}" stroke={ink.black} stroke-width="2"/>
  <Line words={wording.instruction(design)} y={2222.0} size={36.0} class="instruction"/>
  <Line words={typical} y={2340.0} size={38.0} class="reading-error" font-weight="bold"/>
  <Line words={worst} y={2392.0} size={36.0} class="reading-error"/>
  <Line
    words={wording.assumption(reader)}
    y={2452.0}
    size={30.0}
    class="assumption"
    fill={ink.gray}
  />
  <path
    class="check-bar"
    d="M{middle - bar / 2.0} 2480v26h{bar}v-26"
    fill="none"
    stroke={ink.gray}
    stroke-width="3"
  />
}

// A line of text that's set smaller if it wouldn't fit across the sheet.
view Line(words: Str, y: F64, size: F64, ...text) {
  <text x={middle} y={y} font-size={lettering.size_to_fit(words, line_width, size)} ...>
    {words}
  </text>
}

view Heading(design: Design) {
  <g font-family={serif}>
    <Line words={design.title} y={118.0} size={88.0} class="rule-title" font-weight="bold"/>
    <Typeset formula={design.equation().formula}/>
    <Line
      words={design.note}
      y={290.0}
      size={42.0}
      class="note"
      font-style="italic"
      fill={ink.gray}
    />
  </g>
  <path d="M6 326H{width - 6.0}" stroke={ink.black} stroke-width="2"/>
}

view Typeset(formula: Formula) {
  runs = typeset.runs(formula)
  size = lettering.size_to_fit(runs.map(run => run.text).join(""), line_width, 68.0)

  <text class="formula" x={middle} y="215" font-size={size}>
    for i, run in runs key i {
      // A shift lasts until the next one, so the run after a power moves back down.
      shift = if run.is_raised {
        -0.38
      } else if runs.get(i - 1)?.is_raised == true {
        0.38
      } else {
        0.0
      }
      if run.role is some(role) {
        <tspan dy={shift * size} font-style="italic" fill={ink.of_scale(role)}>{run.text}</tspan>
      } else {
        <tspan dy={shift * size} font-size={if run.is_raised { 0.65 * size } else { size }}>
          {run.text}
        </tspan>
      }
    }
  </text>
}

// The white edge keeps a label legible where the example's line runs behind it.
view Label(words: Words) {
  size = words.kind.font_size()
  top = words.center().y - words.size().y / 2.0

  if words.leader() is some(leader) {
    <path
      class="leader"
      d={ink.path_of([leader])}
      stroke={ink.of_scale(words.role)}
      stroke-width="2"
      stroke-dasharray="3 6"
    />
  }
  for i, line in words.lines key i {
    <text
      class="label {words.kind.name}"
      x={words.center().x.round_to(1)}
      y={(top + size * (F64(i) * lettering.leading + lettering.baseline)).round_to(1)}
      font-size={size}
      stroke="white"
      stroke-width="6"
      stroke-linejoin="round"
      paint-order="stroke"
      font-weight={if words.kind == :figure { "normal" } else { "bold" }}
    >
      {line}
    </text>
  }
}
