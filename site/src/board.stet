// The drawing board, where one rule is written and laid out.
import ./rule { Rule }
import ./rule_form { RuleForm }
import ./sheet { Sheet }
import ./workshop

pub view Board(rule: Rule) {
  <div class="board">
    <RuleForm rule={rule}/>
    <section class="mat" aria-label="The chart">
      <div class="paper" class.stale={workshop.design is none}>
        if workshop.shown_design is some(design) {
          <Sheet design={design} reader={workshop.wall.reader}/>
        }
      </div>
      <div class="problem" role="status">
        if workshop.problem is some(message) { <p>{message}</p> }
      </div>
    </section>
  </div>
}
