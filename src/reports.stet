// The text of each file that a run writes.
import ./baselines { Baseline }
import ./integrate { Discard }
import ./tallies { Snapshot }
import ./visibility { IntegrationSize }

fn cells(baseline: Baseline) -> Text { "{baseline.number()},{baseline.lower},{baseline.upper}" }

// A baseline that kept nothing has no average, so those cells are empty.
pub fn visibilities(sums: Snapshot) -> Text {
  var text = "baseline,lower,upper,real,imaginary,weight,integrations\n"
  for baseline in baselines.all(sums.tallies.size) {
    sum = sums.baselines[baseline.number()]
    average = if sum.integrations == 0 {
      ","
    } else {
      mean = sum.total / sum.total.weight
      "{mean.real},{mean.imaginary}"
    }

    (_, _, weight) = sum.total.whole_parts()
    text.add("{cells(baseline)},{average},{weight},{sum.integrations}\n")
  }

  text
}

pub fn antenna_tallies(sums: Snapshot) -> Text {
  var text = "antenna,real,imaginary,weight\n"
  for antenna, tally in sums.tallies {
    (real, imaginary, weight) = tally.whole_parts()
    text.add("{antenna},{real},{imaginary},{weight}\n")
  }

  text
}

pub const discards_header = "integration,start,end,baseline,lower,upper,reasons\n"

pub fn discard_row(discard: Discard, size: IntegrationSize) -> Text {
  period = integrate.period(discard.integration, size)
  var reasons = discard.causes.map(cause => "antenna {cause.antenna} {cause.reason.name}")
  if discard.is_off_scan { reasons.push("off scan") }
  "{discard.integration},{period.start},{period.end},{cells(discard.baseline)},{reasons.join("; ")}\n"
}
