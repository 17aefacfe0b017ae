import site
import widgets/shortcuts { Command }
import widgets/toasts
import widgets/tooltips
import ./curve_editor { CurveEditor }
import ./importance { Importance }
import ./method { Method }
import ./numbers { Numbers }
import ./outlook { Outlook }
import ./protections { Protections }
import ./survivors { Survivors }
import ./toolbar { Toolbar }
import ./verdict { VerdictBar }
import ./workbench

// The page works from any folder of a site.
const config = site.Config { base: "./" }

type Shortcut = undo | redo

const commands: List<Command<Shortcut>> = [
  Command { id: :undo, label: "Undo", keys: "mod+z" },
  Command { id: :redo, label: "Redo", keys: "mod+shift+z" },
  Command { id: :redo, label: "Redo", keys: "mod+y" },
]

view Page() {
  var listener = shortcuts.Listener()

  fn hear(key: KeyEvent) {
    if key.key == "Escape" { workbench.drop_draft() }
    shortcut = @listener.press(key, commands) else return
    match shortcut {
      :undo => workbench.undo_change()
      :redo => workbench.redo_change()
    }
  }

  <div class="page" on.keydown={hear(event)}>
    <header>
      <h1>"Survival Curves for Turtles"</h1>
      <p class="lede">
        "Guard the nests, or keep adults out of nets? Pull the curves, and see what would save them."
      </p>
      <Toolbar/>
    </header>
    <Outlook/>
    <main key={workbench.open_key}>
      <div class="curves">
        <CurveEditor kind={:survival}/>
        <CurveEditor kind={:breeding}/>
      </div>
      <div class="results">
        <Protections/>
        <Importance/>
        <Survivors/>
        <Numbers/>
        <Method/>
      </div>
    </main>
    <VerdictBar/>
    <tooltips.Tooltips/>
    <toasts.ToastList/>
  </div>
}
