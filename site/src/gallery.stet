// The wall, where all of the rules hang side by side.
import browser
import icons { Icon }
import uploads
import extra/sortable { Sortable }
import widgets/toasts
import ./design { Outcome }
import ./rule { Rule }
import ./sheet { Sheet }
import ./wall_file
import ./workshop { change_wall }

pub view Gallery() {
  <div class="wall" tabindex="-1">
    <div class="wall-buttons">
      <button type="button" on.click={save_wall()}>
        <Icon name={icons.download}/>"Save the wall"
      </button>
      <uploads.FileButton multiple={false} on.files={for file in value { open_file(file) }}>
        <Icon name={icons.folder_open}/>"Open a wall"
      </uploads.FileButton>
    </div>
    if workshop.wall.rules.is_empty() {
      <p class="bare">"The wall is bare. Press New rule to write the first."</p>
    } else {
      <Sortable
        items={workshop.wall.rules}
        id={rule => rule.id}
        name={rule => rule.name()}
        label="Rules"
        flow={:across}
        on.move={change_wall(wall => value.apply(edit wall.rules, rule => rule.id))}
      >
        view row(rule) { <Card rule={rule}/> }
      </Sortable>
    }
  </div>
}

view Card(rule: Rule) {
  live outcome = Outcome.of(rule)

  <div class="hung">
    <button
      type="button"
      class="plain paper"
      aria-label="Open {rule.name()}"
      on.click={workshop.open(rule.id)}
    >
      match @outcome {
        :drawn(design) => <Sheet design={design} reader={workshop.wall.reader}/>
        :refused(message) => <span class="unfinished">
          <b>{rule.name()}</b> "This isn’t finished, so it won’t be printed. {message}"
        </span>
      }
    </button>
    <div class="card-buttons">
      <button
        type="button"
        class="ghost small"
        aria-label="Copy {rule.name()}"
        on.click={hang_copy(rule)}
      >
        <Icon name={icons.copy_plus}/>"Copy"
      </button>
      <button
        type="button"
        class="ghost small"
        aria-label="Take down {rule.name()}"
        on.click={take_down(rule)}
      >
        <Icon name={icons.pin_off}/>"Take down"
      </button>
    </div>
  </div>
}

pub fn start_new_rule() {
  workshop.open(change_wall(wall => wall.hang(Rule { formula: "w = a b" }, wall.rules.size)))
  Window.focus("formula")
}

fn save_wall() {
  Files.download(File([wall_file.write(workshop.wall.rules)], wall_file.name))
}

action open_file(file: File) {
  queue if running

  found = if await Files.read_text(file) is some(text) { wall_file.read(text) } else { none }
  rules = found else return toasts.show(
    "That file isn’t a saved wall, or it’s damaged. Nothing was added.",
    kind: :error,
    duration: 10s,
  )

  added = change_wall(wall => wall.hang_missing(rules))

  // A bare wall also stands in for the board, which would take its place now that it has a rule.
  workshop.show(:wall)
  toasts.show(
    "Added {added.with_noun("rule", "rules")}, and skipped {rules.size - added} already on the wall.",
    duration: 10s,
  )
}

fn hang_copy(rule: Rule) {
  second = Rule { ..rule, title: "{rule.name()} (copy)" }
  _ = change_wall(wall => wall.hang(second, wall.position_of(rule.id) + 1))
}

action take_down(rule: Rule) {
  overlap if running

  position = workshop.wall.position_of(rule.id)
  change_wall(wall => wall.take_down(rule.id))
  if not await toasts.show_with_button("{rule.name()} was taken down.", "Put it back") { return }

  // Undo may have put it back already.
  if not workshop.wall.rules.has(rule) { _ = change_wall(wall => wall.hang(rule, position)) }
}
