// The text of each file that a run writes.
import csv
import ./averages { Row }
import ./baselines { Baseline }
import ./integrate { Discard }
import ./scans { Interval, Schedule }
import ./tallies { BaselineSum, Snapshot }
import ./visibility { IntegrationSize }

fn cells(baseline: Baseline) -> Text { "{baseline.number()},{baseline.lower},{baseline.upper}" }

// A baseline that kept nothing has no average, so those cells are empty.
fn average_cells(sum: BaselineSum) -> Text {
  average = if sum.integrations == 0 {
    ","
  } else {
    mean = sum.total / sum.total.weight
    "{mean.real},{mean.imaginary}"
  }

  (_, _, weight) = sum.total.whole_parts()
  "{average},{weight},{sum.integrations}"
}

pub fn visibilities(sums: Snapshot) -> Text {
  var text = "baseline,lower,upper,real,imaginary,weight,integrations\n"
  for baseline in baselines.all(sums.tallies.size) {
    text.add("{cells(baseline)},{average_cells(sums.baselines[baseline.number()])}\n")
  }

  text
}

pub fn antenna_tallies(sums: Snapshot) -> Text {
  var text = "antenna,real,imaginary,weight\n"
  for antenna, tally in sums.tallies {
    (real, imaginary, weight) = tally.whole_parts()
    text.add("{antenna},{real},{imaginary},{weight}\n")
  }

  text
}

pub const discards_header = "integration,start,end,baseline,lower,upper,reasons\n"

pub fn discard_row(discard: Discard, size: IntegrationSize) -> Text {
  period = integrate.period(discard.integration, size)
  var reasons = discard.causes.map(cause => "antenna {cause.antenna} {cause.reason.name}")
  if discard.is_off_scan { reasons.push("off scan") }
  "{discard.integration},{period.start},{period.end},{cells(discard.baseline)},{reasons.join("; ")}\n"
}

pub const intervals_header =
  "scan,source,start,end,baseline,lower,upper,real,imaginary,weight,integrations,discarded\n"

pub fn interval_row(
  interval: Interval,
  row: Row,
  schedule: Schedule,
  size: IntegrationSize,
) -> Text {
  var text = ""
  csv.add_exact_row(edit text, ["{interval.scan}", schedule.scans[interval.scan].source], ',', :lf)
  _ = text.pop()  // The row goes on, with numbers that need no quotes.
  text.add(",{interval.first * size},{interval.end * size},{cells(row.baseline)}")
  text.add(",{average_cells(row.kept)},{row.discarded}\n")
  text
}
