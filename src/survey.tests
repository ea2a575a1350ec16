import ./fixtures { atlas_of }
import ./kingdom { Kingdom }
import ./model
import ./plain

fn surveyed(realm: Kingdom, samples: SampleCount, seed: u64 = 1) -> Survey? {
  Survey.take(atlas_of(realm), samples, seed)
}

const mixed = "districts 3\npeople 3 to 7\n|2:0|0:2|1:0|\n|0:1|1:1|0:2|\n|1:0|0:2|2:0|"

test "the estimate is close to the share that plain enumeration finds" {
  realm = Kingdom.parse(mixed)
  scores = model.legal_plans(realm).map(plan => model.seats(realm, plan))
  survey = surveyed(realm, 10_000) else panic("it has maps")
  expect survey.best() == scores.max() and scores.min() != scores.max()
  for seats in 0..=4 {
    // The standard deviation is 50 at most.
    expected = 10_000 * scores.count(score => score >= seats) / scores.size
    expect (survey.at_least(seats) - expected).abs() <= 150
  }
}

test "it draws as many maps as it's asked to, and keeps a legal one of the best" (
  seed: u32,
  extra: u8,
) {
  realm = model.tiny_kingdom(seed)
  survey = surveyed(realm, Int(extra) + 1, seed) else {
    expect model.legal_plans(realm).is_empty()
    return
  }

  expect survey.samples() == Int(extra) + 1
  expect model.is_legal(realm, survey.slyest) and model.seats(realm, survey.slyest) == survey.best()
}

test "a seed gives the maps that the plain diagram gives" (seed: u32, extra: u8) {
  realm = plain.any_kingdom(seed)
  survey = surveyed(realm, Int(extra) + 1, seed) else return
  expect (survey.tally, survey.slyest) == plain.Diagram.of(realm).survey(Int(extra) + 1, seed)
}

fn odds_of(matched: Int) -> Text { Slyness { matched, samples: 200_000 }.odds() }

test "the odds are rounded to what the sample supports" {
  expect odds_of(200_000) == "all of 200,000" and odds_of(199_999) == "over 99%"
  expect odds_of(75_000) == "about 38%" and odds_of(20_000) == "about 1 in 10"
  expect odds_of(162) == "about 1 in 1,200" and odds_of(7) == "about 1 in 30,000"
  expect odds_of(0) == "none of 200,000"
}

test "odds of 1 in 10.7 are nearer to 1 in 11 than to 1 in 10" {
  expect odds_of(18_645) == "about 1 in 11"
}

// Whether `told` is `above / below` to the nearest `unit`.
fn is_nearest(told: Int, unit: Int, above: Int, below: Int) -> Bool {
  told % unit == 0 and 2 * (told * below - above).abs() <= unit * below
}

test "the odds that are told are the nearest to the sample's that their digits can say" {
  samples = each(7, 300, 4321, 200_000)
  for matched in 1..samples {
    words = Slyness { matched, samples }.odds()
    told = words.words().last()?.trim_suffix("%").replace(",", "").to_int() else panic("{words}")
    if words == "over 99%" {
      expect is_nearest(100, 1, 100 * matched, samples)
    } else if words.ends_with("%") {
      expect is_nearest(told, 1, 100 * matched, samples)
    } else {
      digits = if matched < 100 { 1 } else { 2 }
      expect is_nearest(told, Int(10).pow("{samples / matched}".size - digits), samples, matched)
    }
  }
}

test "a rarer map earns a higher title, as far as the sample can tell" {
  expect Slyness { matched: 101, samples: 300 }.title() == "Honest Clerk"
  expect Slyness { matched: 100, samples: 300 }.title() == "Knowing Courtier"
  expect Slyness { matched: 0, samples: 300 }.title() == "Arch Schemer"
  expect Slyness { matched: 0, samples: 200_000 }.title() == "Royal Salamander"
}
