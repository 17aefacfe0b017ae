# Survival Curves for Turtles

Should a conservation team guard the nests, or keep adults out of nets? This page steps an
age-structured turtle population forward, finds its long-run growth rate, and works out how much
each protection would have to do to halt the decline. It runs in the browser, with no server.

It's written in Stet, whose pages are experimental. It has only been tried in Chromium.

## Using it

1. **Pick a species.** There are four. Their numbers are illustrative, and aren't field data. Or
   make [a population of your own](#your-own-population).
2. **Pull the curves** for survival and offspring. A circle is the best estimate, and the arrows are
   the high and the low. A circle also moves sideways. You can use the arrow keys, type a point's
   numbers, and add or remove points. Enter goes from a handle to its number. At any width, the
   middle of a circle or an arrow takes that very one. Points whose circles or arrows could overlap
   are drawn as dots, with arrows only on the selected one, and can be chosen from a list. Where dots
   are too close for a finger to aim at one, a touch near the selected dot takes that.
3. **Watch the outlook.** Play the years to follow today's eggs up through the age classes. The
   adults' chart says when a line or the band runs off its top. **Settle today's ages** takes
   today's mix of ages afresh from the present curves, and the page says which mix is in use.
4. **Compare the protections.** Each says what share of deaths it has to prevent, on all three
   estimates. Slide several to make a plan, or propose your own, up to six in all. Edit one to give
   it [its years](#a-protections-years).
5. **See which ages matter,** by their share of growth, the gain from protecting them, or what one
   turtle is worth in eggs. Point at a bar for its number, or tab to the chart and use the arrow
   keys. The life table can be downloaded as CSV.

A number that's refused changes nothing, and its field says what it accepts. A number that's still
being typed is entered, as its own step to undo, before a finger moves a handle or a slider.

Escape abandons a drag, of a handle or of a protection's slider, and so does Undo or another tab's
save. A drag that was abandoned changes nothing, and leaves no step to undo.

Changes are saved in the browser, and can be undone until you reload or another tab changes that
study. If another tab edits or removes a protection while its form is open, saving the form adds a
new one. **Copy link** shares the curves, today's ages and the plan.

A saved study that can be read is never lost because another can't. A damaged species goes back to
its first numbers, and a damaged population is gone. A message says so until it's dismissed, with
the name where that can be told. The next save drops what was damaged.

    stet run --watch    # serves it at http://127.0.0.1:8080
    stet test           # runs the tests, some of them in Chromium
    stet prove          # proves the claims
    stet release        # writes the site to site/dist

## A protection's years

A protection's form has a **First year** and a **Last year**. Year 1 runs from today to a year from
today. The first is a whole number from 1 to 100, and blank means 1. The last is a whole number from
the first to 100, and blank means for good. Anything else is refused: the form stays as typed, says
what that field accepts, and changes nothing.

- A protection prevents deaths from its first year through its last, both included, and overlaps
  another only in the years that they share. Until the first one starts, the forecast is the one
  with no plan. The adults, the turtles drawn and the females by age follow this, on all estimates.
- In "From egg to old age", the plan's line and its chance of reaching adulthood follow today's
  eggs, which live through age 0 in year 1, age 1 in year 2, and so on.
- The long run has just the protections that last for good, however late they start. That goes for
  the verdict, the growth rates, each protection's need, "Just enough", the comparison chart and the
  dashed line on the survival curve. So one with a last year, even year 100, can't halt a decline on
  its own, and its card says why. What it buys shows in the adults' chart.
- A plan doesn't halt the decline on an estimate where it leaves no turtle who can ever lay,
  whatever its rate. That can happen where some age's survival is 0. Any turtles count, however few.
  The cards, the summary, "Just enough" and the comparison chart's marks follow this, but the growth
  rates don't. "Just enough" may be offered for a protection that ends, if it keeps turtles alive
  until the rest of the plan starts.
- On the best estimates the verdict is then "Dying out", and says that the plan starts too late. A
  protection that's too late is insufficient on its own, and its card says why. If no hatchling
  lives to lay even under what lasts of the plan, the start isn't blamed, and the verdict says that.
- Where a protection with any effort starts late or ends, the pace reads "Eventually the population
  halves every 19 years", or doubles. If the decline is halted, but the best forecast has under one
  adult in any of years 1 to 100, the verdict gives the first such year in place of its sentence on
  the estimates. If only the low forecast does, that takes the place of "It holds even on the low
  estimates".
- A card gives the years beside the ages, as "from year 11", "years 6–15" or "year 1 only". It gives
  none for one that starts in year 1 and lasts for good, as each does at first, and in old saves
  and links. Where they all do, the years change no answer.
- Changing the years keeps the effort, and is one step to undo. They're saved, go with a link, and
  outlast an edit of the population.

## Your own population

**New population** asks for a name, the adult age, the adult females today and a table. All but the
name start from the open study. There may be twelve. A name has 1 to 40 characters, trimmed, and
differs from every other population's and species', ignoring case and whether an apostrophe is
curly. A population starts with protections for eggs, adults and the ages between, each up to 50%.

    age,survival_percent,survival_low,survival_high,eggs,eggs_low,eggs_high
    0,20,15,25,,,
    1,70,,,0,,
    24,,,,0,,
    25,88,86,90,100,80,120
    80,88,86,90,100,80,120

- The table is separated by tabs or commas. Its header names age, survival_percent and eggs, and
  any of the other four, once each, in any order or case. Blank lines and spaces round cells are
  ignored. A row has a cell for each column, but between tabs its last blank ones may be left off.
- Ages are whole, and rise from 0 to the oldest, which is from 5 to 100. The adult age is from 2 to
  the oldest.
- A row gives a point to each curve whose best cell is filled, and those are all the points.
  Survival needs ages 0, 1 and the oldest. Eggs need 1 and the oldest, and at age 0 are blank or 0.
- Survival is 0 to 100, with one decimal at most and an optional % sign. Eggs are whole, 0 to 1,000.
  A blank low or high equals the best. One without a best, or on its wrong side, is refused.
- No number is rounded or repaired. A refusal keeps the form as typed, and names the first bad line
  and column. Lines are counted as they're typed, blank ones too.

**Edit** reopens the form, and saving is one step to undo. It settles today's ages only if the
table's numbers changed, and refuses an adult age that leaves no adults today. A protection that
reached the oldest age still does, and the others keep their ages, cut short at the oldest. If one
would start past it, the save is refused. **Delete** asks first, and can't be undone. Any tab that
shows the population goes to the loggerheads.

A refused or untouched form changes nothing. If another tab changes the population while its form is
open, saving changes only what was changed in the form. But if the table's numbers were changed in
the form, and the other tab has changed the curves, saving is refused, and the form says to reopen
it. It's refused too if another tab has deleted the population. So is an Undo or Redo that would
bring back a name that another population has taken.

A link carries the whole population. Opening it adds it, asks before replacing a different one of
that name, or says that there's no room.

## The model

The brief left these open, so they're choices.

- It's a Leslie model of females, counted just after nesting. Half of all eggs are female. Age 0
  covers the nest and the first year. Nobody outlives the oldest age.
- The survival curve that you drag is the chance of living one more year, so it may rise with age.
  The share surviving from birth is worked out from it, and has its own chart.
- In its years, a protection prevents a whole percentage of all the deaths in a range of ages, up to
  its own maximum. Overlapping protections multiply, so no turtle is saved twice.
- A decline is halted when a generation replaces itself, and some turtle who can lay is left. The
  first is judged by following a billion eggs, rounded down to whole turtles each year, so a near
  tie can count as a decline, but a decline never counts as halted.
  See [How near a tie](#how-near-a-tie).
- A turtle's worth is that of what she'll lay, whether or not an egg reaches her age. If no
  hatchling lives to lay, there's nothing to measure it by. Its chart stops at a trillion eggs.
- The low and high results put every age at its low or its high at once.
- Today's turtles have the mix of ages that some best estimates settle into with no plan, scaled to
  the number of adults that you enter. Those are a species' first curves or a population's table,
  until you settle them afresh. Pulling a curve changes only the future, and Reset restores a
  species' first mix. Just after settling, the adults change by the growth rate every year.
  In a near tie that counts as a decline, they follow the exact rate, which is just above zero.
- Settling is refused if no hatchling lives to lay or to be an adult, and so is a new or changed
  table. Adults that would be under 1 in 10²⁹⁰ of the turtles count as none, and a boom's eggs are
  counted up to 10³⁰⁰, since a float holds no more. The page says "over a trillion" long before.
  If today's young are too few for a float, and that leaves a growing forecast with no turtle, the
  verdict is "Dying out" although nothing starts late.
- There's no crowding, chance or cost.

## The rules, and how they're checked

The rules in these tables are proved, for every input. They share these limits:

- **Whether turtles are left goes by which ages have any females,** however few, and not by the
  forecast's counts. That the two agree, and which ages have females today, is only tested.
- **The proofs are about the numbers.** That the page shows each in the right place is
  [only tested](#only-tested), and it isn't proved that the code never panics.

| The forecast | Claims on |
|-|-|
| The share surviving from birth never rises with age. It's counted in whole turtles out of a billion eggs, so a share under about 1 in a million can read too low. | `survivorship`, `shares_from_birth`, `rows_of` |
| Survivors advance exactly one age class a year, at their age's chance of survival. | `next_year`, `project` |
| The low, best and high forecasts all start from the same turtles today. Each follows its own estimate, under the protections in force each year. | `Forecast.new`, `future`, `yearly_lives`, `lasting` |
| Each age's survival and eggs are read from the curves, which go through their points in straight lines. | `Study.life`, `Curve.height` |
| The growth rate is below zero exactly when a generation doesn't replace itself. Such a rate is never classed as steady or recovering. | `growth_factor`, `trend` |
| On each estimate, a decline counts as halted exactly when a generation replaces itself under what lasts of the plan, and the turtles never die out. Nothing else is classed as steady or recovering. | `halts_decline`, `future`, `Future.direction` |
| A plan is too late exactly when an egg could live to lay under what lasts of it, but the turtles die out. That's classed as dying out. | `starts_too_late`, `future`, `Future.direction` |
| The year given for the adults falling below one is the first such year after today. | `first_year_under_one` |
| The low, best and high curves never cross. If a higher estimate declines or dies out, so does a lower one, with or without a plan. | `estimates_stay_in_order`, `verdicts_stay_in_order`, `Forecast.new` |
| Rounding never makes a decline look halted. It can make [a near tie](#how-near-a-tie) look like a decline. | rounding.stet, `future`, `assess` |

| The protections | Claims on |
|-|-|
| A protection is "Insufficient on its own" exactly when the population still declines, or dies out, at its maximum. Otherwise it needs the least whole percentage that halts the decline, or nothing if there's no decline. | `need_alone`, `assess`, `headline` |
| "Just enough" is the least effort that halts the decline on the best estimates, with the rest of the plan as it stands. It's never above the maximum. | `need_within`, `assess` |
| The growth at a protection's maximum is for that protection alone, on the best estimates. The protection is insufficient exactly when that's a decline, or it starts too late. | `assess` |
| A protection prevents its share of the deaths at its ages, to a billionth, and changes nothing else. No plan lowers survival or starts a decline, and one with no effort changes nothing. | `improved`, `protected`, `future`, `an_idle_plan_changes_nothing` |
| A protection works only from its first year through its last. Until the first one starts, the forecast is the one with no plan. | `in_year`, `only_those_in_force_count`, `nothing_changes_before_the_start` |
| Today's eggs get year 1's protections at age 0, year 2's at age 1, and so on. | `for_todays_eggs` |
| If every protection starts in year 1 and lasts for good, the whole plan counts in every year, in the long run and for today's eggs. It's never too late, so the rate alone says whether it halts the decline. | `a_plan_for_good_is_always_in_force`, `a_plan_for_good_is_never_too_late` |
| A protection that ends is never said to halt a decline on its own. If a plan halts one, the growth rate stays at zero or above in every year past the 100th. | `need_alone`, `future` |

| Making changes | Claims on |
|-|-|
| A moved point goes as near to the age you choose as its neighbors allow, and stays past age 1. The ends and age 1 keep their ages. | `with_point`, `is_pinned` |
| An estimate takes the value that you give it, and pushes the other two only to keep them in order. Pulling the best carries them along. | `with_point`, `with_level`, `pulled` |
| Add puts a point on the curve, halfway to the next, if there's a year to spare. Remove takes one away, unless it's an end or at age 1. Neither changes any other point. | `point_after`, `split_after`, `without` |
| Adding, changing or removing a protection leaves the rest of the study as it was. | `with_protection`, `without_protection` |
| Pulling a curve never changes today's turtles. Settling changes only which curves their ages come from, to the present ones. Working out those ages is only tested. | `with_curve`, `settled` |
| An accepted row of a table gives a point to each curve whose best cell is filled, except for the eggs at age 0. A blank low or high equals the best. Reading the cells is only tested. | `Row.point` |
| A population that's saved has the name, adult age, adults and curves that were read from its form. An edit settles today's ages just when the curves changed, and an untouched form changes nothing. | `new_study`, `applied_to`, `merged` |
| A form is refused for clashing with another tab exactly when both have changed the curves. Otherwise the curves that either changed are the ones that are kept. | `merged` |
| Editing a population loses no protection. One that reached the oldest age still does, and the others keep their ages, cut short at the oldest. Their efforts and years stay. | `applied_to` |
| A population is added unless there are twelve or another has its name. No save adds a thirteenth, or makes two names the same. Adding, saving or deleting one study leaves the others, and a refusal leaves them all. | `Shelf.add`, `Shelf.update`, `Shelf.remove` |

### How near a tie

A population just replaces itself when each female egg leaves exactly 1 in the next generation. The
page rounds as it works that number out. rounding.stet proves how far off it can be, for any plan.

| The page says | The exact number is | If no female lays over 210 eggs a year, as on the first curves |
|-|-|-|
| Not declining, or that a protection halts the decline | at least 1 | at least 1 |
| Declining, with a plan or without, or insufficient though it isn't too late | under 1.00125 | under 1.00027 |

Past an oldest age of 70, the second row's bounds are 1.0026 and 1.00055.

Each year rounds away less than one turtle, which gives the second row. One test has a life table
that leaves 1.00116 and counts as a decline. The turtles that a protection saves are rounded down to
a billionth, which fits within the same bounds, so a plan doesn't widen them.

The bounds leave out one more rounding. Between a curve's points, survival is rounded down to a
millionth, and eggs down to a thousandth. That too can only err toward a decline. One test has
curves that leave 1.0023 and count as one.

### Checked as it runs

A study's own shape is checked whenever one is made or read, from storage or a link: its points are
in order and span its life, no effort is above its maximum, each protection's years are in order and
from 1 to 100, and today's mix has adults. So are a population's ages, and that its name has 1 to 40
characters and isn't a species'.

### Only tested

- The size of the growth rate, and each age's share, gain and worth. They're compared with cases
  worked separately, and with generated life tables that are stepped forward or nudged.
- The eggs laid each year. Generated forecasts are compared with a plain Leslie matrix for each
  year.
- That the adults settle into the long-run rate whatever the years, and that the plan's share
  surviving from birth is what the forecast leaves of today's eggs. Both are tried on generated plans.
- Reading a protection's years from its form, and the words for them.
- That the turtles who are said to be left are the forecast's. Generated studies with a gap in
  survival are stepped until long after their plan's last change, and compared with the needs and
  the sentence on the estimates.
- Which sentences the verdict has. On generated plans, they're compared with the adults' forecast.
- Today's mix of ages, when it can't be settled, and that it has the number of adults you entered.
  Generated populations are settled, and their adults have to change by the growth rate every year.
- Reading a table: its cells, their numbers, and which column goes to which curve and estimate.
  Generated tables have to give exactly their points, and to read back once they're written out.
- Which tables and edits are accepted, and the words of each refusal.
- The name, adult age and adults that are saved when a form and another tab have both changed a
  population.
- Which names count as the same.
- Everything else that the page shows and says, including which result goes with which label. Page
  tests read the figures and the drawings back, and most of their expected numbers came from a
  separate calculation. They check that the verdict and the projection follow the plan, and that the
  life table, the ages that matter and each protection's own findings don't.
- Reading the saved studies. Their text is damaged at random, and each study that's still whole in
  it has to be read.
- Dragging, typing, touch, the keyboard, Undo, saving, two tabs at once, links, and the fit on a
  phone. The middle of each circle and arrow of some bunched curves is touched, at widths from 240
  to 1,280 pixels. Touch is emulated, and hasn't been tried on a real phone. No test can read the
  browser's bubble on a refused maximum, so that was checked by hand.

## Known limits

[REVIEWS.md](REVIEWS.md) has the inputs for all but the last.

- A share surviving from birth, or a chance of reaching adulthood, reads too low once it's under
  about 1 in a million, sometimes by more than half.
- The page doesn't fit a phone that's under 360 pixels wide.
- Ctrl+Z in a number field undoes only its text, so an estimate that the number pushed stays
  changed. The Undo button restores both.
- A click beside the population form closes it without asking, and what was typed is lost.
- In a high-contrast theme, the arrows and the protections' tracks can't be seen, and the comparison
  chart's legend is all one color.
- The download can give "Infinity" for the worth of an age that no egg reaches.

## The code

It's all in site/src, where a view's styles and a file's tests are beside it.

- **The rules** have no vars or views: life_table, population, growth, lineage, curve, curves,
  protection, years, species, subject, study, shelf, forecast, assessment and measures. pasted_table
  and details read the population form. rounding only has proofs. Its lemmas and lineage's are in
  proofs/.
- **The state** is in workbench, apart from the chosen year, which is in timeline.
- **The views** start at app. Their charts share chart, plot and age_axis, and their words are
  mostly in wording and findings. crowding says which points are dots. number_label words a number
  field's refusal, and typing enters a number before a finger's drag.

It uses Stet's look, data_table, undo, dialog, tabs, toasts, tooltips, shortcuts, range_slider and
icons. Stet has no part for charts, so those are drawn here. Two parts were left where they might
have fitted. range_slider has two thumbs on one horizontal track, and a curve's point needs three
upright ones that lie on the chart. `dialog.confirm` declined its question when a link arrived in an
open page, so that question is a `dialog.AlertDialog`. Delete's is one too, to match it.
