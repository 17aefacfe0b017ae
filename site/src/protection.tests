import ./helpers { life_of }

// The oldest age of the life tables here, each of whose ages has turtles today.
const oldest_today = 2

fn covering(youngest: Age, oldest: Age, maximum: Percent = 100, effort: Percent = 0) -> Protection {
  Protection { id: 0, name: "", youngest, oldest, maximum, effort }
}

fn survival_in_percent(life: LifeTable) -> List<Int> {
  life.map(rates => rates.survival / 10_000_000)
}

// An egg has to have a chance of 1 in 5 to reach age 2, and has 1 in 10.
fn declining() -> LifeTable { life_of([(20, 0), (50, 0), (0, 10)]) }

test "a protection prevents its share of the deaths, at its ages and no others" {
  life = life_of([(20, 0), (60, 0), (80, 0), (40, 0)])
  expect survival_in_percent(protected(life, [covering(1, 2, effort: 25)])) == [20, 70, 85, 40]
}

test "overlapping protections can't save the same turtle twice" {
  plan = [covering(0, 1, effort: 50), covering(0, 0, effort: 50)]
  expect survival_in_percent(protected(declining(), plan)) == [80, 75, 0]
}

test "protections are in force from their first year through their last, and overlap only then" {
  plan = [
    Protection { ..covering(0, 0, effort: 50), years: Years { first: 2, last: 3 } },
    Protection { ..covering(0, 0, effort: 25), years: Years { first: 3 } },
  ]

  expect yearly_lives(declining(), plan, 5).map(life => survival_in_percent(life)[0])
    == [20, 60, 70, 40, 40]
}

test "the need is the least effort that halts the decline" {
  // The eggs' survival has to go from 20% to 40%, which is a quarter of their deaths.
  expect need_alone(declining(), oldest_today, covering(0, 0)) == :at_least(25)
  expect need_alone(declining(), oldest_today, covering(1, 1)) == :at_least(100)
}

test "a protection is insufficient if its maximum is one point short" {
  expect need_alone(declining(), oldest_today, covering(0, 0, maximum: 25)) == :at_least(25)
  expect need_alone(declining(), oldest_today, covering(0, 0, maximum: 24)) == :insufficient
  expect need_alone(declining(), oldest_today, covering(0, 0, maximum: 0)) == :insufficient
}

test "protecting ages after the last eggs is insufficient" {
  expect need_alone(declining(), oldest_today, covering(2, 150)) == :insufficient
}

test "a steady population needs nothing" {
  expect need_alone(life_of([(40, 0), (50, 0), (0, 10)]), oldest_today, covering(0, 0, maximum: 0))
    == :nothing
}

test "two protections that are insufficient alone can be enough together" {
  plan = [covering(0, 0, maximum: 20), covering(1, 1, maximum: 60, effort: 60)]
  expect plan.all(protection => need_alone(declining(), oldest_today, protection) == :insufficient)

  // With 80% surviving age 1, the eggs need 25%, so 6.25% of their deaths have to be prevented.
  expect need_within(declining(), oldest_today, plan, 0) == :at_least(7)
}

test "a late start changes no need, but a protection that ends can't halt a decline" {
  late = Protection { ..covering(0, 0), years: Years { first: each(2, 100) } }
  expect need_alone(declining(), oldest_today, late) == :at_least(25)
  ending = Protection { ..covering(0, 0), years: Years { last: each(1, 100) } }
  expect need_alone(declining(), oldest_today, ending) == :insufficient
}

test "in the long run, only a protection that lasts is any help to another" {
  helper = covering(1, 1, maximum: 60, effort: 60)
  (years, need) = each((Years { first: 100 }, 7), (Years { last: 100 }, 25))
  plan = [covering(0, 0), Protection { ..helper, years }]
  expect need_within(declining(), oldest_today, plan, 0) == :at_least(need)
}
