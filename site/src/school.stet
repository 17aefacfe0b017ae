// The adults of the chosen year, as a school of turtles. Those that are lost stay as outlines.
import ./timeline
import ./wording { year_name }
import ./workbench

const turtles_today = 20
const most_turtles = 40

// How many adults there are for every 20 today.
live standing = {
  adults = workbench.planned.best.adults
  (adults[timeline.year] / adults[0] * F64(turtles_today)).round()
    .to_int_clamped(0, most_turtles + 1)
}

live caption = {
  number = if @standing > most_turtles {
    "over {most_turtles}"
  } else if @standing == 0 {
    "fewer than 1"
  } else {
    "{@standing}"
  }

  "Adults {year_name(timeline.year)}: {number} for every {turtles_today} today"
}

pub view School() {
  <figure id="school">
    <svg viewBox="0 0 440 108" aria-hidden="true">
      for index in 0..most_turtles {
        <g
          class="turtle"
          class.alive={index < @standing}
          class.newcomer={index >= turtles_today}
          transform={placement(index)}
        >
          <Turtle/>
        </g>
      }
    </svg>
    <figcaption>
      if timeline.year == 0 {
        "Each turtle stands for a twentieth of today’s adults"
      } else {
        {@caption}
      }
    </figcaption>
  </figure>
}

// Today's turtles swim in two loose rows, and the newcomers fill the gaps behind them.
fn placement(index: Int) -> Text {
  (column, row) = (index % turtles_today / 2, index % 2)
  is_newcomer = index >= turtles_today
  wobble = (F64(index) * 2.4).sin()
  x = 22.0 + F64(column) * 41.0 + F64(row) * 12.0 + (if is_newcomer { 18.0 } else { 0.0 })
  y = 37.0 + F64(row) * 50.0 - (if is_newcomer { 25.0 } else { 0.0 }) + wobble * 3.0
  size = if is_newcomer { 0.5 } else { 0.74 + wobble * 0.05 }
  "translate({x.round_to(1)} {y.round_to(1)}) rotate({(wobble * 12.0 - 14.0).round()}) scale({size.round_to(2)})"
}

// A turtle from above, swimming to the right.
view Turtle() {
  <path class="skin" d="M9-6C12-15 4-21-7-21C-1-17 1-13 1-8ZM9 6C12 15 4 21-7 21C-1 17 1 13 1 8Z"/>
  <path class="skin" d="M-9-7C-13-12-18-11-21-8L-13-4ZM-9 7C-13 12-18 11-21 8L-13 4Z"/>
  <path class="skin" d="M11-3C16-6 22-4 22 0C22 4 16 6 11 3Z"/>
  <path class="shell" d="M12 0C12-13-8-13-17 0C-8 13 12 13 12 0Z"/>
  <path
    class="scutes"
    d="M7 0L4-4H-1L-4 0L-1 4H4ZM7 0H12M-4 0H-15M4-4L6-8M4 4L6 8M-1-4L-4-9M-1 4L-4 9"
  />
}
