// A study is all that a team can change about one species or population.
import json { Json }
import ./curve { Curve, Estimate }
import ./curves { CurveKind, Curves, span_one_life }
import ./growth { settled_mix }
import ./life_table { LifeTable, better_odds_never_hurt, is_no_worse, is_sustained }
import ./lineage { Lineage }
import ./plan { a_plan_keeps_the_order, protected }
import ./population { Population, count_from }
import ./protection { Protection }
import ./species { Adults, Species }
import ./subject { Key, OwnPopulation, Subject }

part saved_study

// Each protection has a color of its own, which goes by its id.
pub const max_protections = 6

// Storage and links have it in another shape, which only saved_study.stet knows.
pub type Study {
  pub readonly subject: Subject,
  pub curves: Curves,
  pub adults_today: Adults,
  pub plan: List<Protection>,
  // The curves that today's ages were settled from, or none for a species' first.
  pub readonly settled_from: Curves? = none,
} where curves.oldest() == subject.oldest() and fits(plan, subject)
  // This is slow to test, so it's proved, and not tested again at each change.
  claim has_adults(@settled_from, @subject)

fn fits(plan: [Protection], subject: Subject) -> Bool {
  plan.all(protection => protection.id < max_protections and protection.oldest <= subject.oldest())
    and every later in 0..plan.size {
      every earlier in 0..later { plan[earlier].id != plan[later].id }
    }
}

fn has_adults(settled_from: Curves?, subject: Subject) -> Bool {
  past = settled_from else return subject is :species(_)
  past.oldest() == subject.oldest() and past.why_unsettled(subject.adult_age()) is none
}

pub fn Study.new(species: Species) -> Study {
  Study {
    subject: :species(species),
    curves: species.curves(),
    adults_today: species.adults,
    plan: species.protections(),
  }
}

pub fn Study.of_population(
  population: OwnPopulation,
  curves: Curves,
  adults_today: Adults,
  plan: List<Protection>,
  settled_from: Curves,
) -> Study {
  require has_adults(settled_from, :own(population))

  Study { subject: :own(population), curves, adults_today, plan, settled_from }
}

pub fn Study.key(self) -> Key { @subject.key() }

// An id means nothing in another browser, so a shared population is given one there.
pub fn Study.with_key(self, key: Key) -> Study {
  (:own(population), :own(id)) = (@subject, key) else return self
  Study { ..self, subject: :own(OwnPopulation { ..population, id }) }
}

pub fn Study.with_adults(self, adults_today: Adults) -> Study { Study { ..self, adults_today } }

pub fn Study.with_curve(self, kind: CurveKind, changed: Curve) -> Study {
  // Pulling a curve changes only the future.
  claim identical(result.today(), @today())

  curves = match kind {
    :survival => Curves { ..@curves, survival: changed }
    :breeding => Curves { ..@curves, breeding: changed }
  }

  Study { ..self, curves }
}

spec fn Study.differs_only_in_plan(self, other: Study) -> Bool {
  @subject == other.subject
    and @curves == other.curves
    and @adults_today == other.adults_today
    and @settled_from == other.settled_from
}

// Replaces the protection that has the same id, or adds this one if none has.
pub fn Study.with_protection(self, changed: Protection) -> Study {
  claim result.differs_only_in_plan(self)
  claim every i, other in @plan {
    result.plan.get(i) == some(if other.id == changed.id { changed } else { other })
  }

  claim if @plan.any(other => other.id == changed.id) {
    result.plan.size == @plan.size
  } else {
    result.plan == @plan + [changed]
  }

  var plan = @plan
  if plan.find_where(other => other.id == changed.id) is some(index) {
    plan[index] = changed
  } else {
    plan.push(changed)
  }

  Study { ..self, plan }
}

pub fn Study.without_protection(self, id: Size) -> Study {
  claim result.differs_only_in_plan(self)
  claim result.plan == @plan.filter(protection => protection.id != id)

  Study { ..self, plan: @plan.filter(protection => protection.id != id) }
}

// This protection with the effort that it has now, or none if it has been edited or removed. Its id
// isn't enough to go by, since a new protection can take the id of one that was removed.
pub fn Study.latest(self, known: Protection) -> Protection? {
  @plan.first_where(it => Protection { ..it, effort: 0 } == Protection { ..known, effort: 0 })
}

// A protection for the team to fill in, or none if the plan is full.
pub fn Study.blank_protection(self) -> Protection? {
  for id in 0..max_protections {
    if @plan.any(protection => protection.id == id) { continue }
    return Protection { id, name: "", youngest: 1, oldest: @subject.oldest(), maximum: 25 }
  }

  none
}

// The life table with no protections, when every age is at its low, best or high estimate.
pub fn Study.life(self, estimate: Estimate) -> LifeTable {
  claim result.size == @subject.oldest() + 1 and result[0].eggs == 0
  claim every age in 0..result.size {
    result[age].survival == @curves.survival.height(age, estimate) * 1000
  }

  claim every age in 1..result.size { result[age].eggs == @curves.breeding.height(age, estimate) }

  @curves.life(estimate)
}

// A lower estimate never gives a happier verdict than a higher one, with or without a plan.
pub proof fn verdicts_stay_in_order(study: Study, plan: [Protection]) {
  claim is_no_worse(study.life(:best), study.life(:low))
  claim is_no_worse(study.life(:high), study.life(:best))
  claim if is_sustained(study.life(:low)) { is_sustained(study.life(:best)) }
  claim if is_sustained(study.life(:best)) { is_sustained(study.life(:high)) }
  claim if is_sustained(protected(study.life(:low), plan)) {
    is_sustained(protected(study.life(:best), plan))
  }

  claim if is_sustained(protected(study.life(:best), plan)) {
    is_sustained(protected(study.life(:high), plan))
  }

  (low, best, high) = (study.life(:low), study.life(:best), study.life(:high))
  prove every age in 0..best.size {
    low[age].survival <= best[age].survival <= high[age].survival
      and low[age].eggs <= best[age].eggs <= high[age].eggs
  } by {
    // The life table is read from both curves, and each keeps its estimates in order.
    curve.estimates_stay_in_order(study.curves.survival, age)
    curve.estimates_stay_in_order(study.curves.breeding, age)
  }

  // Each estimate is compared with the next, first with no plan and then under it.
  better_odds_never_hurt(best, low)
  better_odds_never_hurt(high, best)
  a_plan_keeps_the_order(best, low, plan)
  a_plan_keeps_the_order(high, best, plan)
}

// The curves whose settled mix of ages is today's.
pub fn Study.past_curves(self) -> Curves {
  if @settled_from is some(past) { return past }
  :species(species) = @subject else panic("a population's ages are always settled")
  species.curves()
}

fn Study.past_life(self) -> LifeTable { @past_curves().life(:best) }

// Today's turtles, with the life table of one estimate.
pub fn Study.lineage(self, estimate: Estimate) -> Lineage {
  claim result.life == @life(estimate)

  Lineage { life: @life(estimate), oldest_today: @oldest_today() }
}

// Today's turtles stop at the first age that none of them got through.
fn Study.oldest_today(self) -> Size {
  @past_life().find_where(rates => rates.survival == 0) else @subject.oldest()
}

// Where today's mix of ages comes from.
pub type MixSource = first_curves | present_curves | earlier_curves

pub fn Study.mix_source(self) -> MixSource {
  if @settled_from is none { return :first_curves }
  if @past_life() == @life(:best) { :present_curves } else { :earlier_curves }
}

// Takes today's mix of ages afresh from the present curves, or fails with the reason that it can't.
pub fn Study.settled(self) -> Study {
  claim if succeeds {
    result.past_life() == @life(:best)
      and result == Study { ..self, settled_from: result.settled_from }
  }

  claim fails == (@curves.why_unsettled(@subject.adult_age()) is not none)

  if @curves.why_unsettled(@subject.adult_age()) is some(reason) { fail reason }
  if @past_life() == @life(:best) { self } else { Study { ..self, settled_from: @curves } }
}

// Pulling a curve changes the future of today's females, and not who is alive now.
pub fn Study.today(self) -> Population {
  claim result.size == @subject.oldest() + 1

  mix = settled_mix(@past_life())
  scale = F64(@adults_today) / @adults_in(mix)
  mix.map(count => count * scale)
}

pub fn Study.adults_in(self, females: [F64]) -> F64 {
  claim identical(result, females[@subject.adult_age()..].sum())

  count_from(females, @subject.adult_age())
}
