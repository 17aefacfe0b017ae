// A bar for each age class. They're all one path, which a drag redraws much faster than a box each.
import ./age_axis
import ./chart { Drawing }
import ./plot { Spot, line }

// `height` is a percentage of the plot's.
pub data Bar { height: F64, tip: Text }

// `marked` is an age whose bar stands out. It may be past the oldest.
pub view AgeBars(bars: [Bar], marked: Int, label: Str) {
  live oldest = bars.size - 1
  live outlines = List.filled_by(bars.size, age => outline(bars[age], age, @oldest))

  <Drawing label={label}>
    <path class="bars" d={@outlines.join(" ")}/>
    if @outlines.get(marked) is some(shape) { <path class="marked" d={shape}/> }
  </Drawing>
  <div aria-hidden="true">
    for age, bar in bars key age {
      <div
        class="column"
        style.left="{age_axis.across(age, @oldest)}%"
        style.width="{age_axis.year_width(@oldest)}%"
        data-tip={bar.tip}
      ></div>
    }
  </div>
}

fn outline(bar: Bar, age: Int, oldest: Int) -> Text {
  (middle, reach) = (age_axis.across(age, oldest), age_axis.year_width(oldest) * 0.4)
  line([
    Spot { across: middle - reach, up: 0.0 },
    Spot { across: middle - reach, up: bar.height },
    Spot { across: middle + reach, up: bar.height },
    Spot { across: middle + reach, up: 0.0 },
  ])
}
