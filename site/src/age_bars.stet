// A bar for each age class.
import ./age_axis

// `height` is a percentage of the plot's.
pub data Bar { height: F64, tip: Text, is_marked: Bool = false }

pub view AgeBars(bars: [Bar], label: Str) {
  live oldest = bars.size - 1

  <div class="bars" role="img" aria-label={label} style.--width="{age_axis.year_width(@oldest)}%">
    for age, bar in bars key age {
      <div
        class="bar"
        class.marked={bar.is_marked}
        style.left="{age_axis.across(age, @oldest)}%"
        style.--height="{bar.height.clamp(0.0, 100.0).round_to(1)}%"
        data-tip={bar.tip}
      ></div>
    }
  </div>
}
