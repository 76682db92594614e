import icons { Icon }
import widgets/tabs
import widgets/toasts
import ./board { Board }
import ./gallery { Gallery }
import ./printout { Printout }
import ./workshop { Screen }

view Page() {
  <div class="app light" on.keydown.escape={workshop.settle()}>
    <Bar/>
    <main>
      <tabs.Panel id="screens">
        if workshop.screen == :board and workshop.rule is some(rule) {
          <Board key={rule.id} rule={rule}/>
        } else {
          <Gallery/>
        }
      </tabs.Panel>
    </main>
    <Printout/>
    <toasts.ToastList/>
  </div>
}

view Bar() {
  <header class="bar">
    <h1>"Rule of Thumb " <small>"Nomograms"</small></h1>
    <tabs.Tabs
      id="screens"
      aria-label="Screens"
      items={Screen.all}
      selected={workshop.screen}
      on.select={workshop.show(value)}
    >
      view label(screen) { {screen.label} }
    </tabs.Tabs>
    <div class="actions">
      <button type="button" on.click={gallery.start_new_rule()}>
        <Icon name={icons.plus}/>"New rule"
      </button>
      if workshop.screen == :board {
        <button type="button" disabled={printout.designs.is_empty()} on.click={printout.download()}>
          <Icon name={icons.download}/>"SVG"
        </button>
      }
      <button
        type="button"
        class="primary"
        disabled={printout.designs.is_empty()}
        on.click={Window.print()}
      >
        <Icon name={icons.printer}/>
        if workshop.screen == :board { "Print" } else { "Print all" }
      </button>
    </div>
  </header>
}
