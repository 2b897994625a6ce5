import ./helpers { machine, percent, service, whole }

fn with_limits(copies: Int, limit: Limit) -> Settings {
  Settings { ..service(copies, [machine(:a, 8)]), extra: limit, missing: limit }
}

test "machines are only accepted in the order drawn" {
  (first, second) = (machine(:a, 8), machine(:c, 4))
  expect Machines.of([first, first, second]) is not none
  expect Machines.of([first, second, first]) is none
}

test "a quarter of ten copies is three extra, but two missing" {
  chosen = with_limits(10, percent(25))
  expect (chosen.extra_copies(), chosen.missing_copies()) == (3, 2)
  expect (chosen.ceiling(), chosen.floor()) == (13, 8)
}

test "an exact share isn't rounded" {
  chosen = with_limits(8, percent(25))
  expect (chosen.extra_copies(), chosen.missing_copies()) == (2, 2)
}

test "no more can be missing than there are" { expect with_limits(3, whole(5)).floor() == 0 }

test "every limit up to the number of copies survives a change of unit" {
  for copies in 1..=max_copies {
    for amount in 0..=copies {
      var chosen = with_limits(copies, whole(amount))
      for unit in [Unit.percent, Unit.copies] {
        chosen.count_extra_in(unit)
        chosen.count_missing_in(unit)
        expect (chosen.extra_copies(), chosen.missing_copies()) == (amount, amount)
      }
    }
  }
}
