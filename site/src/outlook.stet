// The results, which stay beside whatever is being changed.
import ./age_classes { AgeClasses }
import ./findings { summary }
import ./projection { Projection }
import ./school { School }
import ./todays_ages { TodaysAges }
import ./verdict { Verdict }
import ./workbench

pub view Outlook() {
  <aside aria-label="Outlook">
    <div class="sea"><Verdict/><School/></div>
    <div class="summary">
      <p id="summary">{summary(workbench.assessments)}</p>
      <button class="small primary" on.click={show_protections()}>"Compare"</button>
    </div>
    <div class="years"><Projection/><TodaysAges/><AgeClasses/></div>
  </aside>
}

fn show_protections() {
  Window.focus("protections")
  Window.scroll_to("protections")
}
