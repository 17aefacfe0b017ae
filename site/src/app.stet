import site
import widgets/tooltips
import ./curve_editor { CurveEditor }
import ./projection { Projection }
import ./protections { Protections }
import ./species { Species, story }
import ./verdict { Verdict }
import ./workbench

// The page works from any folder of a site.
const config = site.Config { base: "./" }

view Page() {
  <div class="page" on.keydown.escape={workbench.drop_draft()}>
    <header>
      <h1>"Survival Curves for Turtles"</h1>
      <p class="lede">
        "Guard the nests, or keep adults out of nets? Pull the curves, and see what would save them."
      </p>
      <SpeciesPicker/>
    </header>
    <aside aria-label="Outlook">
      <div class="sea"><Verdict/></div>
      <div class="years"><Projection/></div>
    </aside>
    <main key={workbench.species}>
      <CurveEditor kind={:survival}/>
      <CurveEditor kind={:breeding}/>
      <Protections/>
    </main>
    <tooltips.Tooltips/>
  </div>
}

view SpeciesPicker() {
  <div class="species">
    <div class="segmented" role="group" aria-label="Species">
      for choice in Species.all {
        <button aria-pressed={choice == workbench.species} on.click={workbench.choose(choice)}>
          {choice.label}
        </button>
      }
    </div>
    <p class="hint">{story(workbench.species)}</p>
  </div>
}
