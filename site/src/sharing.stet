// Copies a link to the open study, and opens the study in a link that someone has followed.
import browser
import icons { Icon }
import router
import widgets/toasts
import ./link { from_fragment, link_prefix, to_fragment }
import ./question { Question }
import ./study { Study }
import ./workbench

const damaged = "That link is damaged, so its study couldn’t be opened."

pub view Sharing() {
  // A link's study, while the person decides whether it may replace their own.
  var offered: Study? = none

  task open_link {
    restart on router.fragment()

    if not router.fragment().starts_with(link_prefix) { return }
    if from_fragment(router.fragment()) is some(shared) {
      if workbench.at_stake(shared) is some(mine) {
        workbench.choose(mine.key())
        @offered = shared
      } else {
        open(shared)
      }
    } else {
      toasts.show(damaged, kind: :error, duration: 0s)
    }

    // Otherwise a reload would bring the link's study back over any later changes.
    router.replace("./")
  }

  fn open(shared: Study) {
    _ = workbench.open_shared(shared) catch refused {
      toasts.show(refused.reason, kind: :error, duration: 0s)
    }

    @offered = none
  }

  <button class="ghost" on.click={copy_link()}><Icon name={icons.link}/>"Copy link"</button>
  if @offered is some(shared) {
    <Question
      label="Open the shared study?"
      heading="Open the shared study?"
      decline="Keep mine"
      accept="Open it"
      on.decline={@offered = none}
      on.accept={open(shared)}
    >
      match shared.subject {
        :species(species) => "It will replace your own changes to the {species.label} study."
        :own(population) => "It will replace your own “{population.name}”, which is different."
      }
    </Question>
  }
}

action copy_link() {
  skip if running

  (address, _) = browser.window.location.href.cut('#')
  if await Clipboard.write("{address}#{to_fragment(workbench.study)}") {
    toasts.show("Copied a link to these curves and this plan.", kind: :success)
  } else {
    toasts.show("This browser wouldn’t copy the link.", kind: :error)
  }
}
