import system { FakeDisk }
import ./tallies { Accounts, new_accounts }
import ./visibility { Visibility }

with Fs, Disk, FileInfo, FileControl = FakeDisk.new(), Accounts = new_accounts(3)

fn with_feed<E>(work: fn() fails E) {
  folder = io.Folder.open_to_edit(".")
  Feed { folder, file: "live.json", antennas: 3, interval: 1s }.during(work)
}

fn published() -> Contents? {
  json.try_decode<Contents>(try Fs.files.get("live.json")?.utf8())
}

fn solver_sees_a_balance() -> Bool {
  if not Fs.files.has("live.json") { return true }
  seen = published() else return false
  seen.tallies.all(tally => {
    own = seen.baselines.filter(sum => sum.lower == tally.antenna or sum.upper == tally.antenna)
    (tally.real, tally.imaginary, tally.weight)
      == (own.sum(sum => sum.real), own.sum(sum => sum.imaginary), own.sum(sum => sum.weight))
  })
}

// Credits each baseline once, with the time in between that it takes to publish that.
fn credit_slowly() {
  tasks.each_index(3, number => {
    _ = tasks.sleep(2s * number)
    tallies.credit(baselines.all(3)[number], Visibility { real: 5.0, imaginary: -2.0, weight: 1.0 })
  })
}

test "the solver sees the tallies while the work goes on" {
  with_feed(() => {
    expect published()?.state == State.running
    credit_slowly()
    expect published()?.tallies.map(tally => tally.real) == [10, 5, 5]
  })

  expect published()?.state == State.finished
  expect published()?.tallies.map(tally => tally.real) == [10, 10, 10]
}

test "whatever fails, the solver never sees one antenna credited and the other not" {
  always(solver_sees_a_balance, () => simulate(() => {
    with_feed(credit_slowly) catch _ {}
  }))
}

test "the work is canceled if the file can't be kept up to date" {
  expect with_feed(() => {
    Fs.free_bytes = 0
    expect tasks.sleep(1h) is :canceled
  }) fails io.Error { reason: :full, .. }
}

test "the solver is told when the run is canceled" {
  expect tasks.limit_waits(1m, () => with_feed(() => {
    credit_slowly()
    if tasks.sleep(1h) is not :woke { fail NoAnswer {} }
  })) fails NoAnswer {}

  expect published()?.state == State.failed
  expect published()?.tallies.map(tally => tally.real) == [10, 10, 10]
}
