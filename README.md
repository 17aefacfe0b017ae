# Survival Curves for Turtles

Should a conservation team guard the nests, or keep adults out of nets? This page steps a turtle
population forward a year at a time, finds its long-run growth rate, and shows which ages matter
most. Then it works out how much each protection would have to do to halt the decline.

It has four species, whose numbers are illustrative and aren't field data. You can drag their curves
for survival and offspring, or [paste in a population of your own](#your-own-population). It runs in
the browser, with no server. It's written in Stet, whose pages are experimental, and it has only
been tried in Chromium.

## Try it

Run this in the project's folder, and open http://127.0.0.1:8080.

    stet run --watch

1. The page opens on the loggerheads. They're "Declining", at −3.6% a year, and the population
   halves in 19 years.
2. Press **Compare** to go to the protections. "Guard the nests" is "Insufficient on its own", while
   "Keep adults out of nets" says "Halts the decline at 57%". That's the share of the adults' deaths
   that it would have to prevent.
3. Slide "Guard the nests" to its maximum of 90%. The decline slows to −1.1% a year, and the nets
   now need less.
4. Press **Just enough: 20%** on the nets' card. The loggerheads are "Holding steady", at +0.01% a
   year, though on the low estimates they would still decline.
5. Slide the nets to 60%. They're "Recovering", at +2.5% a year, and that holds even on the low
   estimates. In 20 years there are 5,030 adult females with your plan, and 1,930 without.

**Copy link** shares what you've made, and **Reset** goes back to the first numbers.

## What's proved, and what's only tested

Stet proves the main rules for every input. These are the three that the page was built for:

- The share surviving from birth never rises with age. (`survivorship`, `shares_from_birth`,
  `rows_of`)
- Survivors advance exactly one age class a year, at their age's chance of survival. (`next_year`,
  `project`)
- A protection is "Insufficient on its own" exactly when the population still declines, or dies out,
  at its maximum. Otherwise it needs the least whole percentage that halts the decline, or nothing
  if there's no decline. (`need_alone`, `assess`, `headline`)

The proofs also cover whether a plan halts the decline, what it does in each year, and what an edit
leaves alone. Here and below, **a rule is proved if it ends with names in parentheses,** which say
where its claims are. The proofs are about the numbers, and don't say that the code never panics.

Every other rule is only tested. That includes:

- The size of the growth rate, the eggs laid each year, today's mix of ages, and how much each age
  matters. Tests compare them with separate calculations, and with a plain Leslie matrix.
- That the forecast has turtles left when the proofs say so. They go by which ages have any females,
  and not by the forecast's counts.
- Reading what you type or paste, and reading damaged saves. Tests generate both.
- All that the page shows and says, including which number goes with which label.
- Dragging, the keyboard, Undo, links, two tabs at once, and the fit on a phone. Touch is emulated,
  and hasn't been tried on a real phone. The browser's bubble on a refused maximum was checked by
  hand, since no test can read it.

## The rules

### The model

- It's a Leslie model of females, counted just after nesting. Half of all eggs are female. Age 0
  covers the nest and the first year, and nobody outlives the oldest age. There's no crowding, chance
  or cost.
- The survival curve is the chance of living one more year, so it may rise with age.
- Each age's survival and eggs are read from the curves, which go through their points in straight
  lines. (`Study.life`, `Curve.height`)
- The low, best and high forecasts start from the same turtles today. Each puts every age at its own
  estimate, under the protections in force each year. (`Forecast.new`, `future`, `yearly_lives`)
- The three estimates never cross. If a higher one declines or dies out, so does a lower one, with
  or without a plan. (`estimates_stay_in_order`, `verdicts_stay_in_order`, `Forecast.new`)
- An age matters by its share of growth, the gain from protecting it, or what one turtle is worth in
  eggs. Her worth is that of what she'll lay, whether or not an egg reaches her age. If no hatchling
  lives to lay, there's nothing to measure it by.
- Those measures and the life table, which can be downloaded as CSV, take no notice of the plan.

### Today's turtles

- They have the mix of ages that some best estimates settle into with no plan, scaled to the adults
  that you enter. At first those are a species' first curves or a population's table. The page says
  which mix is in use, and Reset restores a species' first.
- Pulling a curve never changes them. **Settle today's ages** changes only which curves their mix
  comes from, to the present ones. (`with_curve`, `settled`)
- Just after settling, with no plan, the adults change by the growth rate every year.
- Settling is refused if no hatchling lives to lay or to be an adult. So is a new or changed table.

### Protections

- A plan has up to six protections. Each has a range of ages, a maximum, and an effort, which is a
  whole percentage up to that maximum.
- A protection prevents its share of the deaths at its ages, and changes nothing else. Where two
  overlap, the second prevents its share of the deaths that the first left. No plan lowers survival
  or starts a decline, and one with no effort changes nothing. (`improved`, `protected`, `future`,
  `an_idle_plan_changes_nothing`)
- A card's needs, on all three estimates, are for that protection alone. So is the growth at its
  maximum, which is on the best estimates. (`assess`)
- "Just enough" is the least effort that halts the decline on the best estimates, with the rest of
  the plan as it stands. It's never above the maximum. (`need_within`, `assess`)

### A protection's years

- Year 1 runs from today to a year from today. The **First year** is a whole number from 1 to 100,
  and blank means 1. The **Last year** is a whole number from the first to 100, and blank means for
  good. Both are blank at first, and in old saves and links.
- A protection works only from its first year through its last, both included. Until the first one
  starts, the forecast is the one with no plan. (`in_year`, `only_those_in_force_count`,
  `nothing_changes_before_the_start`)
- Today's eggs get year 1's protections at age 0, year 2's at age 1, and so on. (`for_todays_eggs`)
- In "From egg to old age", the plan's line and its chance of reaching adulthood follow those eggs.
- The long run has just the protections that last for good, however late they start. So one with a
  last year, even year 100, is never said to halt a decline on its own. (`lasting`, `need_alone`)
- The adults' chart, the turtles drawn and the females by age go year by year. The verdict, the
  growth rates, the needs, the comparison chart and the survival curve's dashed line are for the long
  run. A protection that ends may still be "Just enough", if it keeps turtles alive until the rest of
  the plan starts.
- If every protection starts in year 1 and lasts for good, the whole plan counts in every year, and
  it's never too late. (`a_plan_for_good_is_always_in_force`, `a_plan_for_good_is_never_too_late`)
- The card of a protection that starts late or ends gives its years, as "from year 11", "years 6–15"
  or "year 1 only". If those make it insufficient, the card says why.

### The verdict

- The growth rate is below zero exactly when a generation doesn't replace itself under what lasts of
  the plan. If it does, it goes on doing so in every year past the 100th. (`growth_factor`, `future`)
- On each estimate, a decline is halted exactly when a generation replaces itself and the turtles
  never die out, however few are left. Nothing else is classed as steady or recovering.
  (`halts_decline`, `future`, `trend`)
- A plan is too late exactly when an egg could live to lay under what lasts of it, but the turtles
  die out. That's classed as dying out, whatever the rate. (`starts_too_late`, `future`, `trend`)
- That can only happen where some age's survival is 0, and the verdict then says that the plan
  starts too late. If no hatchling would live to lay anyway, it says that, and doesn't blame the
  start. The cards, the summary and the comparison chart's marks follow this, but the rates don't.
- Where a protection with any effort starts late or ends, the pace reads "Eventually the population
  halves every 19 years", or doubles. If such a plan halts the decline, but the best forecast has
  under one adult in any of years 1 to 100, the verdict gives the year in place of its sentence on
  the estimates. If only the low forecast does, that replaces "It holds even on the low estimates".
- The year given is the first after today with under one adult. (`first_year_under_one`)

### Curves and charts

- A circle is a point's best estimate, and its arrows are the high and the low. You can drag them,
  use the arrow keys, or press Enter on one to type its number. A circle also moves sideways.
- A moved point goes as near to the age you choose as its neighbors allow, and stays past age 1. The
  ends and age 1 keep their ages. (`with_point`, `is_pinned`)
- An estimate takes the value that you give it, and pushes the other two only to keep them in order.
  Pulling the best carries them along. (`with_point`, `with_level`, `pulled`)
- Add puts a point on the curve, halfway to the next, if there's a year to spare. Remove takes one
  away, unless it's an end or at age 1. Neither changes any other point. (`point_after`,
  `split_after`, `without`)
- At any width, the middle of a circle or an arrow takes that very one. Points whose circles or
  arrows could overlap are drawn as dots, with arrows only on the selected one, and can be chosen
  from a list. Where dots are too close for a finger to aim at, a touch near the selected one takes
  that.
- Playing the years follows today's eggs up through the age classes. For a bar's number, point at
  it, or tab to its chart and use the arrow keys.
- The adults' chart says when a line or the band runs off its top. A count past a trillion reads
  "over a trillion", and the chart of worths stops there.

### Changing, saving and sharing

- A number or a form that's refused changes nothing, and says what it accepts. The form stays as it
  was typed.
- Each drag, typed number or saved edit is one step to undo, until you reload or another tab changes
  that study. A number that's still being typed is entered before a finger moves a handle or a
  slider.
- Escape, Undo or another tab's save abandons a drag, of a handle or of a protection's slider. It
  then changes nothing, and leaves no step to undo. Escape also declines a question.
- Adding, changing or removing a protection leaves the rest of the study as it was.
  (`with_protection`, `without_protection`)
- Editing a protection keeps its effort, up to the new maximum. If another tab edits or removes it
  while its form is open, saving the form adds a new one.
- Changes are saved in the browser. A link carries the whole study: its species or population, the
  curves, today's turtles and the plan. Opening one asks before it replaces your changes to that
  species, or a different population of that name. A new population is added, if there's room.
- Nothing is lost in turning a study into the fields that are saved, and back.
  (`a_saved_study_reads_back`)
- Every study is checked as it's made or read. Its points have to be in order and span its life, its
  protections and its population have to keep to the limits given here, and today's mix has to have
  adults.
- A saved study that can be read is never lost because another can't. A damaged species goes back to
  its first numbers, and a damaged population is gone. A message says so until it's dismissed, with
  the name where that can be told. The next save drops what was damaged.

### Your own population

**New population** asks for a name, the adult age, the adult females today and a table like this
one. All but the name start from the open study. It gets protections for eggs, adults and the ages
between, each with a maximum of 50%.

    age,survival_percent,survival_low,survival_high,eggs,eggs_low,eggs_high
    0,20,15,25,,,
    1,70,,,0,,
    24,,,,0,,
    25,88,86,90,100,80,120
    80,88,86,90,100,80,120

- A name has 1 to 40 characters, trimmed, and isn't a species'. Names are compared ignoring case and
  whether an apostrophe is curly.
- A population is added unless there are twelve or another has its name. No save adds a thirteenth,
  or makes two names the same. Adding, saving or deleting one study leaves the others, and a refusal
  leaves them all. (`Shelf.add`, `Shelf.update`, `Shelf.remove`)
- The table is separated by tabs or commas. Its header names age, survival_percent and eggs, and
  any of the other four, once each, in any order or case. Blank lines and spaces round cells are
  ignored. A row has a cell for each column, but between tabs its last blank ones may be left off.
- Ages are whole, and rise from 0 to the oldest, which is from 5 to 100. The adult age is from 2 to
  the oldest. Survival needs ages 0, 1 and the oldest. Eggs need 1 and the oldest, and at age 0 are
  blank or 0.
- Survival is 0 to 100, with one decimal at most and an optional % sign. Eggs are whole, 0 to 1,000.
  A low or a high without a best, or on its wrong side, is refused. No number is rounded or repaired.
  A refusal names the first bad line and column, counting blank lines too.
- An accepted row gives a point to each curve whose best cell is filled, except for the eggs at age
  0. A blank low or high equals the best. (`Row.point`)
- A saved population has the name, adult age, adults and curves that were read from its form. An
  **Edit** settles today's ages just when the curves changed, and an untouched form changes nothing.
  (`new_study`, `applied_to`, `merged`)
- An edit loses no protection. One that reached the oldest age still does, and the others keep their
  ages, cut short at the oldest. Their efforts and years stay. (`applied_to`)
- An edit is refused if a protection would start past the oldest age, if the adult age leaves no
  adults today, or if another tab has deleted the population. So is an Undo or Redo that would bring
  back a name that another population has taken.
- A form is refused for clashing with another tab exactly when both have changed the curves.
  Otherwise the curves that either changed are the ones that are kept. (`merged`)
- A form that clashes says to reopen it. One that doesn't saves only what was changed in it.
- **Delete** asks first, and can't be undone. Any tab that shows the population goes to the
  loggerheads.

## Known limits

### On the page

- The page doesn't fit a phone that's under 360 pixels wide. At 320, make a population called
  "Cove", and "Copy link" runs off the screen.
- Ctrl+Z in a number field undoes only its text. Enter 20 for the loggerheads' best egg survival,
  press Ctrl+Z, and click elsewhere. The best is back at 45%, but the low that it pushed stays at
  20%. The Undo button restores both.
- A click beside the population form closes it without asking. Press New population, type a name,
  and click the dimmed page. The name is lost.
- Some marks vanish in a high-contrast theme. With forced colors turned on, the curves' arrows and
  the protections' tracks can't be seen, and the comparison chart's legend is all one color.

### Very small and very large numbers

An input that gives rows is a new population's table, under the header `age,survival_percent,eggs`.

- A share surviving from birth, or a chance of reaching adulthood, reads too low once it's under
  about 1 in a million. Make a population from the loggerheads' table, with the last row's age
  changed to 100. The life table gives age 85 as 1 in 500 million, where 1 in 215 million is right.
- The download can give "Infinity" for the worth of an age that no egg reaches. It does at age 3 for
  `0,0.1,`, `1,0.1,0`, `2,0,1`, `3,100,1` and `100,100,1000`, with an adult age of 2.
- Adults that would be under 1 in 10²⁹⁰ of the turtles count as none. So `0,100,`, `1,0.1,1000` and
  `80,0.1,0` are refused, with an adult age of 80.
- A boom's eggs are counted only up to 10³⁰⁰, long after the page says "over a trillion". `0,100,`,
  `1,100,1000` and `100,100,1000` get there, with an adult age of 50.
- If today's young are too few for a float, a growing forecast can be left with no turtle, and the
  verdict is "Dying out" although nothing starts late. Save `0,0.1,`, `1,100,1`, `2,,0` and
  `100,100,0`, with an adult age of 100. Then enter 100 for the best egg survival, and 10 for the
  best eggs at age 1. The cards still go by the rate.

### Near ties

A population just replaces itself when each female egg leaves exactly 1 in the next generation. The
page judges that by following a billion eggs, rounded down to whole turtles each year, and it rounds
the turtles that a plan saves down to a billionth. So a near tie can count as a decline. Enter 50.2
for the loggerheads' best egg survival, and slide the feeding grounds to 25%. That leaves 1.000016,
and reads "Declining". Just after settling, such a tie's adults follow the exact rate.

For any plan, the exact number is within these bounds. (rounding.stet, `future`, `assess`)

| The page says | The exact number is | If no female lays over 210 eggs a year, as on the first curves |
|-|-|-|
| Not declining, or that a protection halts the decline | at least 1 | at least 1 |
| Declining, or insufficient though it isn't too late | under 1.00125 | under 1.00027 |
| The same, with an oldest age past 70 | under 1.0026 | under 1.00055 |

The bounds leave out one more rounding. Between a curve's points, survival is rounded down to a
millionth, and eggs down to a thousandth. That too can only err toward a decline, and rounding.tests
has curves that leave 1.0023 and count as one.

## The code

    stet test       # runs the tests, some of them in Chromium
    stet prove      # proves the claims
    stet release    # writes the site to site/dist

It's all in site/src, where a view's styles and a file's tests are beside it. The longer proofs are
in proofs/ there, and the tests share helpers.tests and gestures.tests.

- **The model** has no vars or views. Each of these files imports only earlier ones: life_table,
  population, growth, curve, curves, refusal, years, protection, plan, lineage, need, species,
  subject, study, rounding, trend, forecast, assessment and measures.
- **What's saved** is in shelf, and saved_study has its shape. salvage reads it back, and damage says
  what was lost. link packs a study into a link, and pasted_table and details read the population
  form.
- **The state** is in workbench, apart from the chosen year, which is in timeline.
- **The views** start at app. Their charts share chart, plot and age_axis, and their dialogs share
  question and refusal_alert. prospects words the verdict, findings the cards, and wording the
  numbers.

A spec function or a slow model may look like the code that it checks, as `has_females` and
`leslie_matrix` do. Keep them apart, or one slip would change both.

It uses Stet's look, data_table, undo, dialog, tabs, toasts, tooltips, shortcuts, range_slider and
icons. Stet has no part for charts, so those are drawn here. Two parts were left where they might
have fitted. range_slider has two thumbs on one horizontal track, and a curve's point needs three
upright ones that lie on the chart. `dialog.confirm` declines its question when a link arrives in an
open page, so questions use `dialog.AlertDialog`.
