import random

fn numbers_in(sets: RowSets, set: Size, most: Size) -> List<Int> {
  var numbers = List<Int>()
  while sets.first_from(set, (numbers.last() else -1) + 1) is some(number) and number <= most {
    numbers.push(number)
  }

  numbers
}

// The links may merge, end or go round in circles.
test "spreading gives each set what following its links one at a time does" (seed: u32) {
  var rng = random.new(seed)
  is_walked = each(true, false)
  (size, most) = (1 + rng.below(12), rng.below(900))
  var sets = RowSets(size), plain = List.filled(size, List<Int>())
  for set in 0..size {
    if rng.below(3) == 0 { continue }
    sets.add_zero(set)
    plain[set].push(0)
  }

  for _ in 0..3 {
    links = List.filled_by(size, _ => Link(rng.below(size + 1) - 1))
    (turns, step) = (rng.below(14), [0, 1, 2, 7, 32, 64, 100][rng.below(7)])
    repeat = Repeat { starts: size, links, turns }
    if is_walked {
      sets.spread_by_walking(repeat, step, most)
    } else {
      sets.spread_by_doubling(repeat, step, most)
    }

    plain = List.filled_by(size, set => {
      var numbers = Set<Int>(), link = Link(set)
      for turn in 0..=turns {
        if link == nowhere { break }
        numbers.extend(plain[link].map(number => number + turn * step))
        link = links[link]
      }

      numbers.keys().filter(number => number <= most).sorted()
    })
  }

  for set, numbers in plain {
    expect numbers_in(sets, set, most) == numbers
    for wanted in [0, 63, 64, 65, 128, rng.below(900)] {
      if wanted > most { continue }
      expect sets.last_below(set, wanted) == numbers.filter(number => number < wanted).last()
    }
  }
}

test "a set that no entry names is empty" {
  var sets = RowSets(2)
  sets.add_zero(1)
  sets.spread(Repeat { starts: 2, links: [1, 1], turns: 2 }, 70, 1000)
  gathered = sets.gather(3, [(0, 1), (2, 0)])
  expect List.filled_by(3, set => numbers_in(gathered, set, 1000)) == [[0, 70, 140], [], [70, 140]]
  expect gathered.last_below(0, 5000) == 140
}
