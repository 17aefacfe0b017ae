# Survival Curves for Turtles

Should a conservation team guard the nests, or keep adults out of nets? This page steps an
age-structured turtle population forward, finds its long-run growth rate, and works out how much
each protection would have to do to halt the decline. It runs in the browser, with no server.

It's written in Stet, whose pages are experimental. It has only been tried in Chromium.

## Using it

1. **Pick a species.** There are four. Their numbers are illustrative, and aren't field data.
2. **Pull the curves** for survival and offspring. A circle is the best estimate, and the arrows are
   the high and the low. A circle also moves sideways. You can use the arrow keys, type a point's
   numbers, and add or remove points. Escape abandons a drag.
3. **Watch the outlook.** Play the years to follow today's eggs up through the age classes.
4. **Compare the protections.** Each says what share of deaths it has to prevent, on all three
   estimates. Slide several to make a plan, or propose your own, up to six in all.
5. **See which ages matter,** by their share of growth, the gain from protecting them, or what one
   turtle is worth in eggs. The life table can be downloaded as CSV.

Changes are saved in the browser, and can be undone until you reload or another tab makes one.
**Copy link** shares the curves and the plan.

    stet run --watch    # serves it at http://127.0.0.1:8080
    stet test           # runs the tests, some of them in Chromium
    stet prove          # proves the claims
    stet release        # writes the site to site/dist

## The model

The brief left these open, so they're choices.

- It's a Leslie model of females, counted just after nesting. Half of all eggs are female. Age 0
  covers the nest and the first year. Nobody outlives the species' oldest age, which is fixed.
- The survival curve that you drag is the chance of living one more year, so it may rise with age.
  The share surviving from birth is worked out from it, and has its own chart.
- A protection prevents a whole percentage of all the deaths in a range of ages, up to its own
  maximum. Overlapping protections multiply, so no turtle is saved twice.
- A decline is halted when a generation replaces itself. That's judged by following a billion eggs,
  rounded down to whole turtles each year, so a near tie can count as a decline.
- The low and high results put every age at its low or its high at once.
- Today's turtles have the mix of ages that the species' first curves settle into, scaled to the
  number of adults that you enter. There's no crowding, chance or cost.

## The rules, and how they're checked

These are proved, for every input.

| Rule | Claims on |
|-|-|
| The share surviving from birth never rises with age. | `survivorship` |
| Survivors advance exactly one age class a year: each class is last year's class below it, times that age's survival. The oldest go nowhere. | `next_year`, `project` |
| A protection is judged insufficient on its own exactly when the population still declines at its maximum. Otherwise its need is the least whole percentage that halts the decline, or nothing if there's no decline. | `need_alone`, `assess` |
| Alongside the rest of a plan, the efforts that halt the decline are just those at or above the need. | `need_within` |
| A protection saves its share of the deaths at its ages, to a millionth, and changes nothing else. No plan lowers survival. | `improved`, `protected` |
| The growth rate is below zero exactly when a generation doesn't replace itself, and such a rate is never classed as steady or recovering. | `growth_factor`, `trend` |
| The low, best and high curves never cross, and a lower one never gives a happier verdict. | `estimates_stay_in_order`, `verdicts_stay_in_order` |

A study's own shape is checked whenever one is made or read, from storage or a link: its points are
in order and span the species' life, and no effort is above its maximum.

These are only tested.

- The size of the growth rate, the eggs laid each year, and each age's share and worth. They're
  compared with cases worked by hand, and on generated life tables with stepping forward 400 years.
- The straight lines between a curve's points, and today's mix of ages.
- Everything that the page shows and says, including which result goes with which label. Page tests
  read the figures and the drawings back, and most of their expected numbers came from a separate
  calculation.
- Dragging, typing, Undo, saving, two tabs at once, links, and the fit on a phone.

## The code

It's all in site/src, where a view's styles and a file's tests are beside it.

- **The rules** have no vars or views: life_table, population, growth, curve, protection, species,
  study, forecast, assessment and measures.
- **The state** is in workbench, apart from the chosen year, which is in timeline.
- **The views** start at app. Their charts share chart, plot and age_axis, and their words are
  mostly in wording and findings.

It uses Stet's look, data_table, undo, dialog, tabs, toasts, tooltips, shortcuts, range_slider and
icons. Stet has no part for charts, so those are drawn here. Two parts were left where they might
have fitted. range_slider has two thumbs on one horizontal track, and a curve's point needs three
upright ones that lie on the chart. `dialog.confirm` declined its question when a link arrived in an
open page, so that question is a `dialog.AlertDialog`.
