// The text of each file that a run writes.
import ./baselines { Baseline }
import ./integrate { Discard }
import ./tallies { Snapshot }
import ./visibility { IntegrationSize }

fn whole(part: F64) -> Int { part.to_int() else panic("the tallies only hold exact sums") }

fn cells(baseline: Baseline) -> Text { "{baseline.number()},{baseline.lower},{baseline.upper}" }

// A baseline that kept nothing has no average, so those cells are empty.
pub fn visibilities(sums: Snapshot) -> Text {
  var text = "baseline,lower,upper,real,imaginary,weight,integrations\n"
  for baseline in baselines.all(sums.tallies.size) {
    sum = sums.baselines[baseline.number()]
    average = if sum.integrations == 0 {
      ","
    } else {
      mean = sum.total / sum.total.weight
      "{mean.real},{mean.imaginary}"
    }

    text.add("{cells(baseline)},{average},{whole(sum.total.weight)},{sum.integrations}\n")
  }

  text
}

pub fn antenna_tallies(sums: Snapshot) -> Text {
  var text = "antenna,real,imaginary,weight\n"
  for antenna, tally in sums.tallies {
    text.add("{antenna},{whole(tally.real)},{whole(tally.imaginary)},{whole(tally.weight)}\n")
  }

  text
}

pub const discards_header = "integration,start,end,baseline,lower,upper,reasons\n"

pub fn discard_row(discard: Discard, size: IntegrationSize) -> Text {
  period = integrate.period(discard.integration, size)
  reasons = discard.causes.map(cause => "antenna {cause.antenna} {cause.reason.name}").join("; ")
  "{discard.integration},{period.start},{period.end},{cells(discard.baseline)},{reasons}\n"
}
