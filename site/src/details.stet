// What the population form holds, and the study that comes of it. What can't be accepted fails with
// a Refusal.
import unicode
import ./curve { Age }
import ./curves { Curves, unsettled_in_words }
import ./findings { title }
import ./pasted_table { read_table, read_whole, write_table }
import ./protection { Protection }
import ./refusal { Refusal }
import ./species { Adults, accepted_adults, usual_protections }
import ./study { Study }
import ./subject { OwnPopulation, PopulationId, name_problem }

pub data Details { name: Text, adult_age: Age, adults_today: Adults, curves: Curves }

// The same, as they're typed.
pub data Entries { name: Text, adult_age: Text, adults_today: Text, table: Text }

pub fn details_of(study: Study) -> Details {
  Details {
    name: study.subject.label(),
    adult_age: study.subject.adult_age(),
    adults_today: study.adults_today,
    curves: study.curves,
  }
}

pub fn Details.entries(self) -> Entries {
  Entries {
    name: @name,
    adult_age: "{@adult_age}",
    adults_today: "{@adults_today}",
    table: write_table(@curves),
  }
}

pub fn Entries.read(self) -> Details {
  name = unicode.trim(@name)
  if name_problem(name) is some(reason) { fail Refusal { reason } }
  curves = read_table(@table)
  adult_age = read_age(@adult_age) else fail wrong_adult_age(curves)
  adults_today = read_adults(@adults_today)
    else fail Refusal { reason: "Adult females today: {accepted_adults}" }

  Details { name, adult_age, adults_today, curves }
}

fn read_age(typed: Str) -> Age? { Age.of(try read_whole(unicode.trim(typed))) }
fn read_adults(typed: Str) -> Adults? { Adults.of(try read_whole(unicode.trim(typed))) }

fn wrong_adult_age(curves: Curves) -> Refusal {
  Refusal { reason: "Adult age: Enter a whole number from 2 to the oldest age, {curves.oldest()}." }
}

fn Details.population(self, id: PopulationId) -> OwnPopulation {
  if not (2 <= @adult_age <= @curves.oldest()) { fail wrong_adult_age(@curves) }
  OwnPopulation { id, name: @name, adult_age: @adult_age, oldest: @curves.oldest() }
}

fn Details.settled_curves(self) -> Curves {
  if @curves.why_unsettled(@adult_age) is some(reason) {
    fail Refusal { reason: unsettled_in_words(reason) }
  }

  @curves
}

pub fn Details.new_study(self, id: PopulationId) -> Study {
  claim if succeeds {
    details_of(result) == self and result.key() == :own(id) and result.settled_from == @curves
  }

  // Any adult age in range is accepted, if the curves settle.
  claim succeeds
    == (2 <= @adult_age <= @curves.oldest() and @curves.why_unsettled(@adult_age) is none)

  own = @population(id)
  plan = usual_protections(1, own.adult_age, own.oldest)
  Study.of_population(own, @curves, @adults_today, plan, @settled_curves())
}

// Another tab may have changed the population since its form opened on `first`. What the form
// hasn't changed stays as that tab left it, and if both have changed the curves, it's refused.
pub fn Details.merged(self, first: Details, latest: Details) -> Details {
  claim if self == first { succeeds and result == latest }
  claim if latest == first { succeeds and result == self }

  // No number on the curves that either tab has changed is lost.
  claim if succeeds and latest.curves != first.curves { result.curves == latest.curves }
  claim if succeeds and @curves != first.curves { result.curves == @curves }
  claim fails == (@curves != first.curves and latest.curves != first.curves)

  if @curves != first.curves and latest.curves != first.curves {
    fail Refusal {
      reason: "Another tab has changed the curves since this form opened, and saving this table would undo that. Cancel, and press Edit to reopen it with the new curves.",
    }
  }

  Details {
    name: if @name == first.name { latest.name } else { @name },
    adult_age: if @adult_age == first.adult_age { latest.adult_age } else { @adult_age },
    adults_today: if @adults_today == first.adults_today {
      latest.adults_today
    } else {
      @adults_today
    },
    curves: if @curves == first.curves { latest.curves } else { @curves },
  }
}

// A population's study, once it has been edited to have these details.
pub fn Details.applied_to(self, study: Study) -> Study {
  claim if succeeds { details_of(result) == self and result.key() == study.key() }

  // An untouched form changes nothing.
  claim if self == details_of(study) { succeeds and result == study }

  // Today's ages are settled afresh just when the table's numbers have changed.
  claim if succeeds {
    result.past_curves() == (if @curves == study.curves { study.past_curves() } else { @curves })
  }

  // No protection is lost, and only where one ends can change.
  claim if succeeds {
    result.plan.size == study.plan.size and every i, was in study.plan {
      ends = result.plan[i].oldest
      result.plan[i] == Protection { ..was, oldest: ends }
        and ends
          == (if was.oldest == study.subject.oldest() {
            @curves.oldest()
          } else {
            min(was.oldest, @curves.oldest())
          })
    }
  }

  :own(before) = study.subject else panic("only a population can be edited")
  own = @population(before.id)
  settled_from = if @curves == study.curves { study.past_curves() } else { @settled_curves() }
  if settled_from.why_unsettled(@adult_age) is not none {
    fail Refusal {
      reason: "An adult age of {@adult_age} leaves no adults today, since none of today’s turtles is that old.",
    }
  }

  if study.plan.first_where(protection => protection.youngest > own.oldest) is some(stranded) {
    fail Refusal {
      reason: "“{title(stranded)}” starts at age {stranded.youngest}, which is past the oldest age, {own.oldest}. Change or remove that protection first.",
    }
  }

  plan = study.plan.map(protection => refitted(protection, before.oldest, own.oldest))
  Study.of_population(own, @curves, @adults_today, plan, settled_from)
}

fn refitted(protection: Protection, oldest_was: Age, oldest: Age) -> Protection {
  reaches_the_end = protection.oldest == oldest_was or protection.oldest > oldest
  if reaches_the_end { Protection { ..protection, oldest } } else { protection }
}
