import ./diagnosis { Diagnosis }
import ./helpers { Sample, full_size, full_size_with_cpu, full_size_with_numbers, machine, service }
import ./model

fn offers_for(chosen: Settings) -> List<Offer> { Diagnosis(Rollout(chosen)).offers }

test "at full size, a fix needs luck exactly if the model stalls in the other order" (seed: u32) {
  chosen = each(full_size(seed), full_size_with_cpu(seed), full_size_with_numbers(seed))
  for offer in offers_for(chosen) {
    other_order = Settings { ..offer.change.applied_to(chosen), is_unlucky: not chosen.is_unlucky }
    expect offer.needs_luck() == (model.play(other_order).outcome == "stalls")
  }
}

test "a fix has no warning exactly when the plain model finishes in both orders" {
  var warned_orders = Set<Bool>()
  for first in 1..=6 {
    for second in 1..=6 {
      for is_unlucky in [false, true] {
        machines = [machine(:a, first), machine(:b, second)]
        chosen = Settings { ..service(4, machines), new_memory: 2048, is_unlucky }
        for offer in offers_for(chosen) {
          fixed = offer.change.applied_to(chosen)
          other = Settings { ..fixed, is_unlucky: not is_unlucky }
          is_warned = offer.on_sheet().ends_with(" (stalls in another order)")
          expect model.play(fixed).outcome == "finishes"
          expect model.play(other).outcome == (if is_warned { "stalls" } else { "finishes" })
          if is_warned { warned_orders.add(is_unlucky) }
        }
      }
    }
  }

  // A fix can need luck whichever order is on show.
  expect warned_orders.size == 2
}

fn expect_outages_as_modeled(chosen: Settings) {
  for offer in offers_for(chosen) {
    moments = model.play(offer.change.applied_to(chosen)).moments
    is_down = moments.any(now => now.copies.all(it => it.state is :stopping | :starting))
    expect offer.on_sheet().ends_with(" (causes an outage)") == is_down
  }
}

test "a fix warns of an outage exactly when the plain model has a moment with none serving" (
  sample: Sample,
  seed: u32,
) {
  expect_outages_as_modeled(sample.settings())
  expect_outages_as_modeled(full_size_with_numbers(seed))
}
