// What the model assumes, for anyone who means to rely on it.
import ./workbench

pub view Method() {
  <details class="panel">
    <summary>"How the model works"</summary>
    <ul>
      <li>
        <strong>"Each year, "</strong>
        "the females of each age either die or move up one class, and then the survivors lay. Half the eggs are female, and no turtle outlives the end of the curves. Survival at “Egg” covers the nest and the first year at sea."
      </li>
      <li>
        <strong>"The long-run growth rate "</strong>
        "is the one that the population settles into, which is the leading eigenvalue of its Leslie matrix. The first decades can look quite different, since today’s eggs take years to grow up. An age’s share of growth is its elasticity, and a turtle’s worth is her reproductive value."
      </li>
      <li>
        <strong>"The low and high estimates "</strong>
        "put every age at its low or its high at once. They’re the worst and the best case, and not a confidence interval."
      </li>
      <li>
        <strong>"A protection "</strong>
        "prevents a share of all the deaths at its ages, from its first year through its last, or for good if it has no last year. Year 1 runs from today to a year from today. Where two overlap, in the ages and the years that they share, the second prevents its share of the deaths that the first left. What one needs is rounded up to a whole percent."
      </li>
      <li>
        <strong>"A protection’s years "</strong>
        "show in the adults, the females by age and what becomes of today’s eggs. The long run has only the protections that last for good, however late they start. So a delay costs turtles without changing the growth rate, and a protection that ends, even in year 100, buys time but can’t halt a decline on its own. With such years, the verdict gives the pace that’s reached eventually, and warns if the adults fall below one before a recovery."
      </li>
      <li>
        <strong>"A plan that starts too late "</strong>
        "leaves no turtle who can ever lay, which can happen where some age’s survival is 0. On that estimate it doesn’t halt the decline, whatever its growth rate. Any fraction of a turtle counts as some left."
      </li>
      <li>
        <strong>"Today’s turtles "</strong>
        if workbench.subject is :species(_) {
          "have the mix of ages that the species’ first curves settle into, until you settle them afresh. Those first curves are made up to resemble each species, and aren’t field data."
        } else {
          "have the mix of ages that your table’s best estimates settle into, until you settle them afresh."
        }
        " The model has no crowding, bad years or costs."
      </li>
    </ul>
  </details>
}
