import ./accuracy { Reader }
import ./design { Design }
import ./samples
import ./sheet { Sheet }

view Page() {
  <main class="samples">
    for rule in samples.rules {
      design = Design(rule) catch _ { continue }
      <Sheet design={design} reader={Reader {}}/>
    }
  </main>
}
