// A study as it's written in storage and in links. Old saves and links have these fields, and
// salvage.stet counts damaged studies by them, so they can't follow Study's own.
part of study

// It has a species or a population of its own, and not both.
data SavedStudy {
  species: Species? = none,
  own: OwnPopulation? = none,
  survival: Curve,
  breeding: Curve,
  adults_today: Adults,
  plan: List<Protection>,
  settled_from: Curves? = none,
}

pub SavedStudy is Json
pub Study is Json

pub Study is StandIn {
  fn stand_in(self) -> SavedStudy {
    SavedStudy {
      species: if @subject is :species(species) { species } else { none },
      own: @subject.population(),
      survival: @curves.survival,
      breeding: @curves.breeding,
      adults_today: @adults_today,
      plan: @plan,
      settled_from: @settled_from,
    }
  }

  fn from_stand_in(take saved: SavedStudy) -> Study? {
    SavedStudy { species, own, survival, breeding, adults_today, plan, settled_from } = take saved
    subject: Subject = match (species, own) {
      (some(known), none) => :species(known)
      (none, some(population)) => :own(population)
      else => return none
    }

    if not span_one_life(survival, breeding) { return none }
    curves = Curves { survival, breeding }
    if curves.oldest() != subject.oldest() or not fits(plan, subject) { return none }
    if not has_adults(settled_from, subject) { return none }
    Study { subject, curves, adults_today, plan, settled_from }
  }
}

// Nothing is lost on the way to that shape and back.
pub proof fn a_saved_study_reads_back(study: Study) {
  claim Study.from_stand_in(study.stand_in()) == study
}
