import icons { Icon }
import widgets/shortcuts { Command }
import widgets/tabs
import widgets/toasts
import widgets/tooltips
import ./board { Board }
import ./gallery { Gallery }
import ./printout { Printout }
import ./unread_notice { UnreadNotice }
import ./workshop { Screen }

type Shortcut = undo | redo

const commands = [
  Command { id: Shortcut.undo, label: "Undo", keys: "mod+z" },
  Command { id: Shortcut.redo, label: "Redo", keys: "mod+shift+z" },
]

view Page() {
  var listener = shortcuts.Listener()

  fn press(event: KeyEvent) {
    if event.key == "Escape" { workshop.settle() }
    shortcut = @listener.press(event, commands) else return
    match shortcut {
      :undo => workshop.undo()
      :redo => workshop.redo()
    }
  }

  <div class="app light" on.keydown={press(event)}>
    <Bar/>
    <UnreadNotice/>
    <main>
      <tabs.Panel id="screens">
        if workshop.screen == :board and workshop.rule is some(rule) {
          <Board key={rule.id} rule={rule}/>
        } else {
          <Gallery/>
        }
      </tabs.Panel>
    </main>
    <Printout/>
    <toasts.ToastList/>
    <tooltips.Tooltips/>
  </div>
}

view Bar() {
  <header class="bar">
    <h1>"Rule of Thumb " <small>"Nomograms"</small></h1>
    <tabs.Tabs
      id="screens"
      aria-label="Screens"
      items={Screen.all}
      selected={workshop.screen}
      on.select={workshop.show(value)}
    >
      view label(screen) { {screen.label} }
    </tabs.Tabs>
    <div class="actions">
      <button
        type="button"
        class="icon"
        aria-label="Undo"
        data-tip="Undo"
        disabled={not workshop.can_undo}
        on.click={workshop.undo()}
      >
        <Icon name={icons.undo_2}/>
      </button>
      <button
        type="button"
        class="icon"
        aria-label="Redo"
        data-tip="Redo"
        disabled={not workshop.can_redo}
        on.click={workshop.redo()}
      >
        <Icon name={icons.redo_2}/>
      </button>
      <button type="button" on.click={gallery.start_new_rule()}>
        <Icon name={icons.plus}/>"New rule"
      </button>
      if workshop.screen == :board {
        <button type="button" disabled={printout.designs.is_empty()} on.click={printout.download()}>
          <Icon name={icons.download}/>"SVG"
        </button>
      }
      <button
        type="button"
        class="primary"
        disabled={printout.designs.is_empty()}
        on.click={Window.print()}
      >
        <Icon name={icons.printer}/>
        if workshop.screen == :board { "Print" } else { "Print all" }
      </button>
    </div>
  </header>
}
