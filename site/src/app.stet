import ./rules/changeover { Changeover }
import ./rules/plan
import ./rules/sample
import ./views/conveyor { Conveyor }

view Page() {
  <main><Conveyor run={Changeover(plan.derive(sample.washer_line()), 2)}/></main>
}
