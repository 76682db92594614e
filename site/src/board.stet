// The drawing board, where one rule is written and laid out.
import extra/zoomable { Zoomable }
import ./corners { Corners }
import ./error_panel { ErrorPanel }
import ./layout_panel { LayoutPanel }
import ./rule { Rule }
import ./rule_form { RuleForm }
import ./ruler_controls { RulerOnSheet, RulerPanel }
import ./sheet { Sheet }
import ./workshop

pub view Board(rule: Rule) {
  <div class="board">
    <RuleForm rule={rule}/>
    <section class="mat" aria-label="The chart">
      <Zoomable label="Sheet" most={4.0}>
        <div class="desk">
          <div class="paper" class.stale={workshop.design is none}>
            if workshop.shown_design is some(design) {
              <Sheet design={design} reader={workshop.wall.reader}/>
            }
            if workshop.design is some(design) {
              <RulerOnSheet design={design}/>
              <Corners frame={rule.frame}/>
            }
          </div>
        </div>
      </Zoomable>
    </section>
    <div class="problem" role="status">
      if workshop.problem is some(message) { <p>{message}</p> }
    </div>
    <div class="panel tools" inert={workshop.design is none}>
      if workshop.shown_design is some(design) {
        <RulerPanel design={design}/>
        <LayoutPanel rule={rule} design={design}/>
        <ErrorPanel design={design} reader={workshop.wall.reader}/>
      }
    </div>
  </div>
}
