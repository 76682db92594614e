import widgets/toasts
import ./board { Board }
import ./workshop

view Page() {
  <div class="app light" on.keydown.escape={workshop.settle()}>
    <header class="bar">
      <h1>"Rule of Thumb" <small>"Nomograms"</small></h1>
    </header>
    <main>
      if workshop.rule is some(rule) { <Board rule={rule}/> }
    </main>
    <toasts.ToastList/>
  </div>
}
