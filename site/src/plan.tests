import ./helpers { covering, declining_life, life_of }
import ./years { Years }

fn survival_in_percent(life: LifeTable) -> List<Int> {
  life.map(rates => rates.survival / 10_000_000)
}

test "a protection prevents its share of the deaths, at its ages and no others" {
  life = life_of([(20, 0), (60, 0), (80, 0), (40, 0)])
  expect survival_in_percent(protected(life, [covering(1, 2, effort: 25)])) == [20, 70, 85, 40]
}

test "overlapping protections can't save the same turtle twice" {
  plan = [covering(0, 1, effort: 50), covering(0, 0, effort: 50)]
  expect survival_in_percent(protected(declining_life(), plan)) == [80, 75, 0]
}

test "protections are in force from their first year through their last, and overlap only then" {
  plan = [
    Protection { ..covering(0, 0, effort: 50), years: Years { first: 2, last: 3 } },
    Protection { ..covering(0, 0, effort: 25), years: Years { first: 3 } },
  ]

  expect yearly_lives(declining_life(), plan, 5).map(life => survival_in_percent(life)[0])
    == [20, 60, 70, 40, 40]
}
