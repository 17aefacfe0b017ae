// A bar for each age class. They're all one path, which a drag redraws much faster than a box each.
import ./age_axis
import ./chart { Drawing }
import ./plot { Spot, line }

// `height` is a percentage of the plot's.
pub data Bar { height: F64, tip: Text }

// `marked` is an age whose bar stands out. It may be past the oldest.
pub view AgeBars(id: Literal, bars: [Bar], marked: Int, label: Str) {
  // Tab stops at this one bar, and the arrow keys go round the others. A key that stopped at
  // the end would only hide the tooltip.
  var last_focused = 0

  live oldest = bars.size - 1
  live outlines = List.filled_by(bars.size, age => outline(bars[age], age, @oldest))

  <Drawing label={label}>
    <path class="bars" d={@outlines.join(" ")}/>
    if @outlines.get(marked) is some(shape) { <path class="marked" d={shape}/> }
  </Drawing>
  <div role="group" aria-label="{label}, one age at a time">
    for age, bar in bars key age {
      <div
        id="{id}-{age}"
        class="column"
        role="img"
        aria-label={bar.tip}
        tabindex={if age == min(@last_focused, @oldest) { 0 } else { -1 }}
        style.left="{age_axis.across(age, @oldest)}%"
        style.width="{age_axis.bar_width(@oldest)}%"
        data-tip={bar.tip}
        on.focus={@last_focused = age}
        on.keydown.left.prevent={Window.focus("{id}-{(age + @oldest) % bars.size}")}
        on.keydown.right.prevent={Window.focus("{id}-{(age + 1) % bars.size}")}
      ></div>
    }
  </div>
}

fn outline(bar: Bar, age: Int, oldest: Int) -> Text {
  (middle, reach) = (age_axis.across(age, oldest), age_axis.bar_width(oldest) * 0.4)
  line([
    Spot { across: middle - reach, up: 0.0 },
    Spot { across: middle - reach, up: bar.height },
    Spot { across: middle + reach, up: bar.height },
    Spot { across: middle + reach, up: 0.0 },
  ])
}
