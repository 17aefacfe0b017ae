import ./helpers { covering, declining_life, life_of }
import ./years { Years }

fn declining() -> Lineage { Lineage { life: declining_life(), oldest_today: 2 } }

test "the need is the least effort that halts the decline" {
  // The eggs' survival has to go from 20% to 40%, which is a quarter of their deaths.
  expect need_alone(declining(), covering(0, 0)) == :at_least(25)
  expect need_alone(declining(), covering(1, 1)) == :at_least(100)
}

test "a protection is insufficient if its maximum is one point short" {
  expect need_alone(declining(), covering(0, 0, maximum: 25)) == :at_least(25)
  expect need_alone(declining(), covering(0, 0, maximum: 24)) == :insufficient
  expect need_alone(declining(), covering(0, 0, maximum: 0)) == :insufficient
}

test "protecting ages after the last eggs is insufficient" {
  expect need_alone(declining(), covering(2, 150)) == :insufficient
}

test "a steady population needs nothing" {
  steady = Lineage { life: life_of([(40, 0), (50, 0), (0, 10)]), oldest_today: 2 }
  expect need_alone(steady, covering(0, 0, maximum: 0)) == :nothing
}

test "two protections that are insufficient alone can be enough together" {
  plan = [covering(0, 0, maximum: 20), covering(1, 1, maximum: 60, effort: 60)]
  expect plan.all(protection => need_alone(declining(), protection) == :insufficient)

  // With 80% surviving age 1, the eggs need 25%, so 6.25% of their deaths have to be prevented.
  expect need_within(declining(), plan, 0) == :at_least(7)
}

test "a late start changes no need, but a protection that ends can't halt a decline" {
  late = Protection { ..covering(0, 0), years: Years { first: each(2, 100) } }
  expect need_alone(declining(), late) == :at_least(25)
  ending = Protection { ..covering(0, 0), years: Years { last: each(1, 100) } }
  expect need_alone(declining(), ending) == :insufficient
}

test "in the long run, only a protection that lasts is any help to another" {
  helper = covering(1, 1, maximum: 60, effort: 60)
  (years, need) = each((Years { first: 100 }, 7), (Years { last: 100 }, 25))
  plan = [covering(0, 0), Protection { ..helper, years }]
  expect need_within(declining(), plan, 0) == :at_least(need)
}
