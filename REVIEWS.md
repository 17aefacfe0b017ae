# Reviews

## 2027-01-09, of 380c437

I read the code and its claims, and used the built page in Chromium by mouse, keyboard and touch.
I compared 120 random populations and plans, with years and lives of 5 to 100, against a separate
Leslie model. The adults on all three estimates, today's eggs, the growth rates and the needs all
agreed. Only the rarest chances of reaching adulthood didn't (bug 3).

Nothing was wrong with odd years, tables and names, decimal commas, damaged saves and links, full
storage, two tabs with a form open, Back, abandoned drags, or undoing a link that replaced my work.

### Bugs

Each starts from the species' first numbers. Bugs 1 and 2 need an age whose survival is 0.

1. **A protection that starts after the last turtle has died is said to halt the decline.**
   - Input: for greens, set the best egg survival to 0%. Slide "Guard the nests" to 60%, and give
     it a first year of 71.
   - Right: "Insufficient on its own". No turtle is left by year 71, whatever the effort, and
     SPEC.md says that a protection which can't halt the decline at its maximum is reported so.
     README.md records that "the cards still go by the rate", but that goes against SPEC.md.
   - Seen: the verdict is "Dying out", with "Your plan starts too late". Yet the summary under it
     says "Only “Guard the nests” can halt the decline on its own", and the card says "Halts the
     decline at 23%" and "Just enough: 23%".

2. **The verdict promises a recovery where no turtle can ever lay again.** There are two ways.
   - Input: for loggerheads, set the low egg survival to 0%. Slide the nests and the nets to 90%,
     and give the nests a first year of 60.
   - Right: it doesn't hold on the low estimates, where every female of every age is dead by
     year 54.
   - Seen: "Recovering" and "It holds even on the low estimates", with a low of +2.3%. The adults'
     chart beside it has a low of 0 from year 54 on.
   - Input: for greens, set the best egg survival to 0%, and the best offspring at ages 52 and 70
     to 0. Slide the nests to 60%, with a last year of 40. Propose "Patrol" for the eggs alone, with
     a maximum of 60%, from year 95, and slide it to 60%.
   - Right: "Dying out". In 100 years the only females are 578 aged 61 to 70, who lay no eggs.
   - Seen: "Recovering", +1.2% a year, and "The population doubles in 58 years."

3. **A very small share surviving from birth is too low, sometimes by more than half.**
   - Input: make a new population from the loggerheads' table, with the last row's age changed from
     54 to 100. Open the life table.
   - Right: "From birth" is the product of the survivals above it. That's 1 in 74.3 million at age
     80, 1 in 215 million at 85, and 1 in 330 million at 87.
   - Seen: 1 in 90.9 million, 1 in 500 million, and "less than 1 in a billion". The download has
     0 from age 87. An egg's chance of reaching adulthood is off in the same way, once it's under
     about 1 in 2 million.

4. **The page doesn't fit a phone that's under 360 pixels wide.**
   - Input: on a touch screen 320 pixels wide, make a new population called "Cove".
   - Right: no sideways scroll, as the tickets ask of a phone, and numbers that can be read.
   - Seen: the page is 359 pixels wide, and "Copy link" runs off the screen. That happens at 344
     too. At 320 the survival fields show "4…", "4…" and "5…" for 40.0, 45.0 and 50.0, and they do
     that for a species as well.

### For the owner to decide

README.md names both of these, and each could mislead a team.

- **Should a delay that leaves under one adult still read "Recovering"?** Slide all three of the
  leatherbacks' protections to their maximums, from year 100. The verdict is "Recovering", "The
  population doubles in 23 years" and "It holds even on the low estimates". The chart beside it
  says "0 with your plan in 100 years (0 to 4)".
- **Should a protection that lasts the whole forecast count for nothing in the verdict?** Slide the
  loggerheads' nets to 90%, with a last year of 100. The adults rise from 4,000 to 63,500, while the
  verdict is "Declining", "The population halves in 19 years", and the card says "Insufficient on
  its own". The card does say why. This is README.md's open question.

## 2027-01-09, of 6ae9e99

This one looked where the last didn't, and the code hasn't changed since. I used the released page
in Chromium, with touch emulated. I compared the shares, gains and worths of 104 random populations,
many with extreme numbers, against a separate calculation, in the bars, the stages and the download.
They agreed, but for the rounding between points that README.md describes. About 600 random clicks,
drags and entries across two tabs gave no panic.

Nothing was wrong with sorting the life table, undoing a lowered maximum, letting go outside the
window, a frozen tab, blocked storage, a link in a subfolder, or the forms on a phone held sideways.
Twelve populations with a point at every age stayed quick, with six protections on the open one.

### Bugs

Each starts from the species' first numbers.

1. **On a phone, touching a point's circle can change the next point.**
   - Input: on a touch screen 360 or 375 pixels wide, make a population with an adult age of 25 and
     a row every five years. Under `age,survival_percent,eggs`, give it `0,20,0` and `1,70,0`, then
     `5,80,0` and so on to `20,80,0`, then `25,80,100` and so on to `80,80,100`. Put a finger on the
     middle of the survival circle at age 40, and drag down 40 pixels.
   - Right: survival at age 40 falls to 60%. README.md says that points which would overlap are
     drawn as dots, and these are whole circles.
   - Seen: age 40 stays at 80%, and age 45 falls to 60% and is saved. A tap on the middle of any
     point from 5 to 75 selects the next, so a number typed then goes to the wrong age. At 390 pixels
     it's the same if the rows go on to 85. It's also so for a row at every age up to 18, and there
     the page gives no list to choose the points from.

2. **Saving one changed cell of the table takes back another tab's changes to the curves.**
   - Input: save the loggerheads' table as "Cove", and open it in two tabs. In the first, press Edit.
     In the second, set the best egg survival to 30%. In the first, change the eggs at age 27 from
     140 to 141, and save.
   - Right: 141 eggs and an egg survival of 30%. README.md says that if another tab changes the
     population, "saving changes only what was changed in the form".
   - Seen: the egg survival is back at 45% in both tabs, and growth goes from −4.9% to −3.6%. Neither
     tab says so, and the second tab's Undo is disabled. Only Undo in the first brings it back.

3. **On a phone, a protection's slider works from the number before the one just typed.**
   - Input: for loggerheads on a touch screen, type 20 for the best egg survival, without Enter.
     Scroll down, and slide the nets to 61% with a finger.
   - Right: "Declining", at −2.0%, and the nets halt the decline at 87%. A finger on a curve's handle
     does enter what was typed first.
   - Seen: the field says 20, but the verdict is "Recovering", at +0.3%, and the card says "Halts the
     decline at 57%". Those are for 45%, and they stay until a tap somewhere else. A number typed for
     today's adults is left out in the same way.

4. **A population with no turtle left is said to halve in 231 years.** This is the last review's
   bug 1 with less effort, but here it's the verdict that's wrong.
   - Input: for greens, set the best egg survival to 0%. Slide "Guard the nests" to 20%, and give it
     a first year of 71.
   - Right: "Dying out". README.md says that's the verdict if a delay "leaves none at all".
   - Seen: "Declining", −0.3% a year, and "The population halves in 231 years", while every age has 0
     females in year 71. At 60% it does say "Dying out", so the stronger plan reads as the worse.

### For the owner to decide

- **Should Ctrl+Z in a number field undo the step?** Type 20 for the loggerheads' best egg survival,
  press Enter, press Ctrl+Z, and click elsewhere. The best is back at 45%, so it looks undone. But
  only the field's text was, and the low stays at 20% where it was 40%. Low growth is saved as −8.9%
  where it was −6.8%. The Undo button does restore both.
- **Should a click beside the population form throw it away?** One click on the dimmed page closes
  the form without asking, and the name and the table that were typed are gone.
- **Should the page work in a high-contrast theme?** With forced colors, the arrows for the high and
  low estimates and the protections' slider tracks can't be seen, and the comparison chart's legend
  is all one color.
