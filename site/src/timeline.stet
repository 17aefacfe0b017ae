// The year that's being looked at, and the controls that move it.
import icons { Icon }
import ./forecast { Year, horizon }
import ./typing { finish_typing }
import ./workbench

pub var year: Year = 20
var is_playing = false

// The females of each age in that year, with the plan and on the best estimates.
pub live females = workbench.planned.best.females[@year]

task play {
  run while @is_playing

  while @year < horizon {
    await sleep(160ms)
    @year = min(@year + 1, horizon)
  }

  @is_playing = false
}

fn toggle() {
  if not @is_playing and @year == horizon { @year = 0 }
  @is_playing = not @is_playing
}

pub view Timeline() {
  <div class="timeline">
    <button
      class="icon small primary"
      aria-label={if @is_playing { "Pause" } else { "Play the years" }}
      on.click={toggle()}
    >
      <Icon name={if @is_playing { icons.pause } else { icons.play }}/>
    </button>
    <input
      type="range"
      aria-label="Years from today"
      min="0"
      max={horizon}
      value={edit @year}
      on.pointerdown={await finish_typing(event)}
      on.input={@is_playing = false}
    />
  </div>
}
