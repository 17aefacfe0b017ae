# Reviews

## 2027-01-09, of 380c437

I read the code and its claims, and used the built page in Chromium by mouse, keyboard and touch.
I compared 120 random populations and plans, with years and lives of 5 to 100, against a separate
Leslie model. The adults on all three estimates, today's eggs, the growth rates and the needs all
agreed. Only the rarest chances of reaching adulthood didn't (bug 3).

Nothing was wrong with odd years, tables and names, decimal commas, damaged saves and links, full
storage, two tabs with a form open, Back, abandoned drags, or undoing a link that replaced my work.

### Bugs

Each starts from the species' first numbers. Bugs 1 and 2 need an age whose survival is 0.

1. **A protection that starts after the last turtle has died is said to halt the decline.**
   - Input: for greens, set the best egg survival to 0%. Slide "Guard the nests" to 60%, and give
     it a first year of 71.
   - Right: "Insufficient on its own". No turtle is left by year 71, whatever the effort, and
     SPEC.md says that a protection which can't halt the decline at its maximum is reported so.
     README.md records that "the cards still go by the rate", but that goes against SPEC.md.
   - Seen: the verdict is "Dying out", with "Your plan starts too late". Yet the summary under it
     says "Only “Guard the nests” can halt the decline on its own", and the card says "Halts the
     decline at 23%" and "Just enough: 23%".

2. **The verdict promises a recovery where no turtle can ever lay again.** There are two ways.
   - Input: for loggerheads, set the low egg survival to 0%. Slide the nests and the nets to 90%,
     and give the nests a first year of 60.
   - Right: it doesn't hold on the low estimates, where every female of every age is dead by
     year 54.
   - Seen: "Recovering" and "It holds even on the low estimates", with a low of +2.3%. The adults'
     chart beside it has a low of 0 from year 54 on.
   - Input: for greens, set the best egg survival to 0%, and the best offspring at ages 52 and 70
     to 0. Slide the nests to 60%, with a last year of 40. Propose "Patrol" for the eggs alone, with
     a maximum of 60%, from year 95, and slide it to 60%.
   - Right: "Dying out". In 100 years the only females are 578 aged 61 to 70, who lay no eggs.
   - Seen: "Recovering", +1.2% a year, and "The population doubles in 58 years."

3. **A very small share surviving from birth is too low, sometimes by more than half.**
   - Input: make a new population from the loggerheads' table, with the last row's age changed from
     54 to 100. Open the life table.
   - Right: "From birth" is the product of the survivals above it. That's 1 in 74.3 million at age
     80, 1 in 215 million at 85, and 1 in 330 million at 87.
   - Seen: 1 in 90.9 million, 1 in 500 million, and "less than 1 in a billion". The download has
     0 from age 87. An egg's chance of reaching adulthood is off in the same way, once it's under
     about 1 in 2 million.

4. **The page doesn't fit a phone that's under 360 pixels wide.**
   - Input: on a touch screen 320 pixels wide, make a new population called "Cove".
   - Right: no sideways scroll, as the tickets ask of a phone, and numbers that can be read.
   - Seen: the page is 359 pixels wide, and "Copy link" runs off the screen. That happens at 344
     too. At 320 the survival fields show "4…", "4…" and "5…" for 40.0, 45.0 and 50.0, and they do
     that for a species as well.

### For the owner to decide

README.md names both of these, and each could mislead a team.

- **Should a delay that leaves under one adult still read "Recovering"?** Slide all three of the
  leatherbacks' protections to their maximums, from year 100. The verdict is "Recovering", "The
  population doubles in 23 years" and "It holds even on the low estimates". The chart beside it
  says "0 with your plan in 100 years (0 to 4)".
- **Should a protection that lasts the whole forecast count for nothing in the verdict?** Slide the
  loggerheads' nets to 90%, with a last year of 100. The adults rise from 4,000 to 63,500, while the
  verdict is "Declining", "The population halves in 19 years", and the card says "Insufficient on
  its own". The card does say why. This is README.md's open question.
