// The fields in which a rule is written.
import ./expression { Role }
import ./marking { Notch }
import ./naming { Names }
import ./numbers
import ./rule { Quantity, Rule }
import ./stock { Take }
import ./wording
import ./workshop { adjust, adjust_quantity }

pub view RuleForm(rule: Rule) {
  live left_off: List<Notch> = if workshop.design is some(design) and design.has_marks() {
    Names(design, design.drawing()).left_off
  } else {
    []
  }

  <section class="panel rule-form" aria-label="The rule">
    <label>
      "Title"
      <input
        maxlength="48"
        placeholder="What it’s for"
        value={rule.title}
        on.input={adjust(it => it.title = value)}
      />
    </label>
    <div>
      <label>
        "Formula"
        <input
          id="formula"
          class="formula-field"
          spellcheck="false"
          autocapitalize="off"
          autocomplete="off"
          aria-describedby="formula-hint"
          value={rule.formula}
          on.input={adjust(it => it.formula = value)}
        />
      </label>
      <p id="formula-hint" class="hint">
        "Three quantities, with the answer first. Try "
        <code>"F = 0.3 p d^2"</code>
        " or "
        <code>"1/R = 1/a + 1/b"</code> "."
      </p>
    </div>
    for i, name in workshop.names key i {
      <QuantityFields
        role={Role.all[i]}
        quantity={rule.quantity(name, Role.all[i])}
        left_off={@left_off}
      />
    }
    <p class="hint">
      "The useful range is the part that you’ll read most. It’s shaded, and gets its own error."
    </p>
    <label>
      "A word of advice"
      <textarea
        maxlength="100"
        rows="2"
        placeholder="Printed under the formula"
        value={rule.note}
        on.input={adjust(it => it.note = value)}
      ></textarea>
    </label>
  </section>
}

view QuantityFields(role: Role, quantity: Quantity, left_off: [Notch]) {
  symbol = quantity.symbol
  drawn = workshop.design?.chart.span(role)
  (low_hint, high_hint) = (end_hint(drawn?.low), end_hint(drawn?.high))

  <div class="quantity scale-{role.name}" role="group" aria-label={symbol}>
    <div class="naming">
      <var>{symbol}</var>
      <input
        aria-label="Name of {symbol}"
        maxlength="22"
        placeholder="Name"
        value={quantity.caption}
        on.input={adjust_quantity(role, it => it.caption = value)}
      />
      <input
        aria-label="Unit of {symbol}"
        maxlength="10"
        placeholder="Unit"
        autocapitalize="off"
        value={quantity.unit}
        on.input={adjust_quantity(role, it => it.unit = value)}
      />
    </div>
    <div class="ends">
      <span>"Range"</span>
      <input
        aria-label="Lowest {symbol}"
        placeholder={low_hint}
        value={quantity.low}
        on.input={adjust_quantity(role, it => it.low = value)}
      />
      <span>"to"</span>
      <input
        aria-label="Highest {symbol}"
        placeholder={high_hint}
        value={quantity.high}
        on.input={adjust_quantity(role, it => it.high = value)}
      />
    </div>
    if role != :answer {
      <div class="ends">
        <span>"Useful"</span>
        <input
          aria-label="Lowest useful {symbol}"
          placeholder={low_hint}
          value={quantity.useful_low}
          on.input={adjust_quantity(role, it => it.useful_low = value)}
        />
        <span>"to"</span>
        <input
          aria-label="Highest useful {symbol}"
          placeholder={high_hint}
          value={quantity.useful_high}
          on.input={adjust_quantity(role, it => it.useful_high = value)}
        />
      </div>
    }
    <div class="listing">
      <span>"Marks"</span>
      <textarea
        aria-label="Marks of {symbol}"
        rows="2"
        placeholder="One to a line, as in 16 or M8\u{a0}=\u{a0}8"
        spellcheck="false"
        autocapitalize="off"
        value={quantity.marks}
        on.input={adjust_quantity(role, it => it.marks = value)}
      ></textarea>
      <label class="marks-only">
        <input
          type="checkbox"
          aria-label="Marks only for {symbol}"
          checked={quantity.marks_only}
          on.change={set_marks_only(symbol, role, checked)}
        />
        "Marks only"
      </label>
      <div class="mark-notes" role="status">
        if workshop.design is some(design) {
          for sentence in wording.missing_marks(design, role, left_off) {
            <p class="hint">{sentence}</p>
          }
        }
      </div>
    </div>
    if role == :answer {
      <div class="listing">
        <span>"Take"</span>
        <select aria-label="Take" value={quantity.taking} on.change={take_by(symbol, value)}>
          for choice in Take.all { <option value={choice.name}>{choice.label}</option> }
        </select>
      </div>
    }
  </div>
}

// A choice is a step of its own for Undo, even straight after typing.
fn take_by(symbol: Str, choice: Take) {
  workshop.change(rule => rule.change_quantity(symbol, :answer, it => it.taking = choice))
}

fn set_marks_only(symbol: Str, role: Role, is_on: Bool) {
  workshop.change(rule => rule.change_quantity(symbol, role, it => it.marks_only = is_on))
}

// An empty field shows the value that's used in its place.
fn end_hint(end: F64?) -> Text { end.map(numbers.write) else "" }
