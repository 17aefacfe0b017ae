// The frame and the marks that all the charts share.
import ./plot { Spot, Tick, band, line }

pub view Chart(across: [Tick], up: [Tick], children: view(), ...div) {
  <div class="chart">
    <div class="plot" ...>
      for tick in up {
        <div class="grid-line" style.bottom="{tick.at}%" aria-hidden="true">
          <span class="up-label">{tick.label}</span>
        </div>
      }
      for tick in across {
        <span class="across-label" style.left="{tick.at}%" aria-hidden="true">{tick.label}</span>
      }
      children()
    </div>
  </div>
}

// Words along the top of the plot, for what's been cut off there. They take up no room, so that
// nothing moves under a drag when they appear.
pub view OffTheTop(words: Str) {
  <p class="off-the-top"><span>{words}</span></p>
}

// A layer of paths that stretches to fill the plot.
pub view Drawing(label: Str, children: view()) {
  <svg viewBox="0 0 100 100" preserveAspectRatio="none" role="img" aria-label={label}>
    children()
  </svg>
}

// A best estimate, in a band from the low estimate to the high one.
pub view Ribbon(low: [Spot], best: [Spot], high: [Spot]) {
  <path class="band" d={band(low, high)}/>
  <Line spots={best}/>
}

pub view Line(spots: [Spot]) {
  <path class="line" d={line(spots)}/>
}

pub view Dashes(spots: [Spot]) {
  <path class="line dashes" d={line(spots)}/>
}

pub view Dot(spot: Spot, ...span) {
  <span class="dot" style.left="{spot.across}%" style.bottom="{spot.up}%" ...></span>
}
