// What goes on paper: the rule on the board, or every rule on the wall. It's drawn apart from the
// screen's sheet, so that zooming and dragging can't get into it.
import browser
import ./design { Design }
import ./sheet { Sheet }
import ./workshop

pub live designs: List<Design> =
  workshop.rules_in_view.filter_map(rule => Design(rule) catch _ { none })

pub view Printout() {
  <div class="printout on-{workshop.wall.reader.paper.name}">
    for i, design in @designs key i { <Sheet design={design} reader={workshop.wall.reader}/> }
    if @designs.is_empty() { <p>"There’s no finished rule to print."</p> }
  </div>
}

// Saves the first sheet as a drawing, as for a plotter or an engraver.
pub fn download() {
  design = @designs.first() else return
  element = document.query_selector(".printout .sheet") else return

  // Pasted words can have control characters, which XML forbids and the serializer lets through.
  source = XMLSerializer().serialize_to_string(element)
  spaced = source.bytes.map(byte => max(byte, ' ')).utf8_lossy()
  Files.download(File([spaced], "{design.title}.svg"))
}
