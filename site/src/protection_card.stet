// One protection: what it needs, and how much of it is planned.
import icons { Icon }
import ./assessment { Assessment }
import ./findings { ages_covered, explanation, headline, on_other_estimates, title, years_covered }
import ./protection { Protection }
import ./study { Study }
import ./typing { finish_typing }
import ./workbench

pub view ProtectionCard(found: Assessment, on.open) {
  // The pointer that's down on the slider. The browser goes on sliding it until that's let go, even
  // if the drag has been abandoned.
  var held_by: Int? = none

  live protection = found.protection
  live name = title(@protection)

  fn with_effort(effort: Int) -> Study {
    workbench.study.with_protection(Protection {
      ..@protection,
      effort: effort.clamp(0, @protection.maximum),
    })
  }

  fn grab(press: PointerEvent) {
    if press.button != 0 or @held_by is not none { return }
    await finish_typing(press)
    @held_by = press.id
    workbench.begin_drag(press.id)
  }

  fn slide(effort: Int) {
    pointer = @held_by else return workbench.keep(with_effort(effort))
    workbench.try_out(pointer, with_effort(effort))
  }

  fn release(pointer: Int, is_kept: Bool) {
    if @held_by != pointer { return }
    @held_by = none
    workbench.end_drag(pointer, is_kept)
  }

  <li class="ink-{@protection.id}" id="protection-{@protection.id}">
    <div class="about">
      <div class="heading">
        <h3>
          "{@name} "
          <small>
            {ages_covered(@protection.youngest, @protection.oldest)}
            if years_covered(@protection.years) is some(years) {
              ", " <span class="years">{years}</span>
            }
          </small>
        </h3>
        <button
          class="icon ghost small"
          aria-label="Edit {@name}"
          data-tip="Edit"
          on.click={on.open()}
        >
          <Icon name={icons.pencil}/>
        </button>
      </div>
      <p class="finding" class.insufficient={found.best == :insufficient}>{headline(found.best)}</p>
      <p class="hint explanation">{explanation(found)}</p>
      <p class="hint estimates">{on_other_estimates(found)}</p>
    </div>
    <div class="plan">
      <div class="caption">
        <p class="effort">"Prevent " <strong>"{@protection.effort}%"</strong> " of deaths"</p>
        <small class="hint">"at most {@protection.maximum}%"</small>
      </div>
      <div class="track" style.--maximum={@protection.maximum} style.--effort={@protection.effort}>
        <input
          type="range"
          aria-label="Deaths prevented by {@name}"
          aria-valuetext="{@protection.effort}%"
          min="0"
          max={@protection.maximum}
          value={Int(@protection.effort)}
          on.pointerdown={await grab(event)}
          on.input={slide(value)}
          on.pointerup={release(event.id, true)}
          on.pointercancel={release(event.id, false)}
        />
        if found.with_others is :at_least(least) {
          <span class="mark" style.--least={least}></span>
        }
      </div>
      <div class="shortcuts">
        if found.with_others is :at_least(least) {
          <button
            class="small"
            aria-label="Just enough: {least}% for {@name}"
            on.click={workbench.keep(with_effort(least))}
          >
            "Just enough: {least}%"
          </button>
        }
        if found.with_others != found.best {
          <small class="hint help">
            if found.with_others == :nothing {
              "The rest of your plan is enough."
            } else {
              "with the rest of your plan"
            }
          </small>
        }
      </div>
    </div>
  </li>
}
