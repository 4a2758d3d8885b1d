// Compares the library with the slow model in this folder, on small random bakeries.
import random
import ./checks {
  expect_as_modeled, expect_no_worse_than_alone, expect_rushes_billed,
  expect_spares_as_their_batches_are, expect_the_best_pairing, expect_the_books_agree,
}
import ./generators { random_calls, random_night, with_choices_edited, with_times_edited }
import ./pairings { Limits, all_endings, limits_for }

test "a revision is fair, and as good as the best that the model can find" (seed: u64) {
  for variation in 0..10 {
    expect_as_modeled(random_night(seed *% 10 +% u64(variation)))
  }
}

test "a revision with earlier spares is fair, and as good as the model's best" (seed: u64) {
  for variation in 0..3 {
    for night in random_calls(seed *% 3 +% u64(variation))[1..] { expect_as_modeled(night) }
  }
}

test "a revision with minimums is fair, and as good as the model's best" (seed: u64) {
  for variation in 0..3 {
    for night in random_calls(seed *% 3 +% u64(variation), has_minimums: true) {
      expect_as_modeled(night)
    }
  }
}

test "a minimum changes no pairing, and decides just what's rushed and what's short" (seed: u64) {
  for night in random_calls(seed, 24, has_minimums: true) {
    var without = copy night
    for edit dough in without.doughs { dough.rush.min_loaves = none }
    revision = night.revised()
    usual = without.revised()
    expect revision.cancellations == usual.cancellations and revision.credits == usual.credits
    expect revision.loaves == usual.loaves and revision.plan.spares == usual.plan.spares
    expect_the_books_agree(night, revision)
    expect_rushes_billed(night, revision)
  }
}

test "nobody pays more or goes shorter than if their changes and spares were the only ones" (
  seed: u64,
) {
  for order_count in [6, 12, 24, 48] {
    for night in random_calls(seed, order_count) { expect_no_worse_than_alone(night) }
  }
}

test "with minimums, nobody pays more or goes shorter than they would alone" (seed: u64) {
  for order_count in [6, 12, 24] {
    for night in random_calls(seed, order_count, has_minimums: true) {
      expect_no_worse_than_alone(night)
    }
  }
}

test "a plan is accepted just if each spare lists what the tree lets it become" (seed: u64) {
  var rng = random.new(seed)
  for night in random_calls(seed).filter(each => not each.plan.spares.is_empty()) {
    expect night.problem() is none
    for _ in 0..20 {
      edited = with_choices_edited(night, edit rng)
      expect edited.problem() == edited.first_untrue_list()
      if edited.problem() is none {
        expect_the_best_pairing(edited, edited.revised(), limits_for(edited))
      }
    }
  }
}

test "a plan is accepted just if each spare's batch had begun its stage" (seed: u64) {
  var rng = random.new(seed)
  for night in random_calls(seed).filter(each => not each.plan.spares.is_empty()) {
    for _ in 0..20 {
      edited = with_times_edited(night, edit rng)
      expect edited.problem() == night.first_spare_ahead_of(edited)
      if edited.problem() is none { expect_spares_as_their_batches_are(edited) }
    }
  }
}

// The tests above are only as good as their nights, so these check that each rule comes up often.
test "what customers would get alone often rules out pairings of the random nights" {
  nights = List.filled_by(200, seed => random_night(u64(seed)))
  expect nights.count(
    night => all_endings(night, limits_for(night)) != all_endings(night, Limits {})
  ) >= 40
}

test "the random nights often reach each fate" {
  revisions = List.filled_by(200, seed => random_night(u64(seed)).revised())
  expect revisions.count(each => each.loaves.redirected > 0) >= 40
  expect revisions.count(each => each.loaves.wasted > 0) >= 40
  expect revisions.count(each => each.loaves.never_started > 0) >= 20
  expect revisions.count(each => not each.rushes.is_empty()) >= 40
  expect revisions.count(each => each.increases.any(increase => increase.short > 0)) >= 10
}

test "later calls often take spares, let them lapse, and meet the limit on them" {
  nights = List.filled_by(100, seed => random_calls(u64(seed))).flat_map(calls => calls[1..])
  revisions = nights.map(night => night.revised())
  expect revisions.count(each => each.credits.any(credit => credit.credit > 0)) >= 40
  expect revisions.count(each => each.credits.size > 1) >= 20
  expect revisions.count(each => each.spare_loaves.lapsed > 0) >= 20
  expect nights.count(night => {
    limits = limits_for(night)
    all_endings(night, limits) != all_endings(night, Limits { ..limits, left: Map() })
  }) >= 20
}

test "minimums often refuse a rush, and often give way to what a customer would have had alone" {
  nights = List.filled_by(100, seed => random_calls(u64(seed), 12, has_minimums: true))
  var refused = 0, under = 0
  for night in nights.flat_map(calls => calls) {
    revision = night.revised()
    for each in revision.increases {
      order = night.position(each.order)
      if each.short > 0 and night.can_rush(order) { refused += 1 }
      if each.rushed > 0 and not night.reaches_minimum(revision, order) { under += 1 }
    }
  }

  expect refused >= 40 and under >= 20
}
