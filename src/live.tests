import system { FakeDisk }
import ./spans { Span }
import ./tallies { Accounts, new_accounts }
import ./visibility { Visibility }

with Fs, Disk, FileInfo, FileControl = FakeDisk.new(), Accounts = new_accounts(3)

data ScanContents {
  scan: Int,
  source: Text,
  tallies: List<PublishedTally>,
  baselines: List<PublishedSum>,
}

data Contents {
  state: State,
  tallies: List<PublishedTally>,
  baselines: List<PublishedSum>,
  scans: List<ScanContents>?,
}

Contents is Json

fn with_feed<E>(scans: [Scan]? = none, work: fn() fails E) {
  folder = io.Folder.open_to_edit(".")
  Feed { folder, file: "live.json", antennas: 3, update_period: 1s, scans }.during(work)
}

fn published() -> Contents? {
  json.try_decode<Contents>(try Fs.files.get("live.json")?.utf8())
}

fn solver_sees_a_balance() -> Bool {
  if not Fs.files.has("live.json") { return true }
  seen = published() else return false
  is_balanced(seen.tallies, seen.baselines)
}

fn is_balanced(antennas: [PublishedTally], sums: [PublishedSum]) -> Bool {
  antennas.all(tally => {
    own = sums.filter(sum => sum.lower == tally.antenna or sum.upper == tally.antenna)
    (tally.real, tally.imaginary, tally.weight)
      == (own.sum(sum => sum.real), own.sum(sum => sum.imaginary), own.sum(sum => sum.weight))
  })
}

// Credits each baseline once, with the time in between that it takes to publish that.
fn credit_slowly() {
  tasks.each_index(3, number => {
    _ = tasks.sleep(2s * number)
    tallies.credit(baselines.all(3)[number], Visibility { real: 5.0, imaginary: -2.0, weight: 1.0 })
  })
}

test "the solver sees the tallies while the work goes on" {
  with_feed(() => {
    expect published()?.state == State.running
    credit_slowly()
    expect published()?.tallies.map(tally => tally.real) == [10, 5, 5]
  })

  expect published()?.state == State.finished
  expect published()?.tallies.map(tally => tally.real) == [10, 10, 10]
}

test "whatever fails, the solver never sees one antenna credited and the other not" {
  always(solver_sees_a_balance, () => simulate(() => {
    with_feed(credit_slowly) catch _ {}
  }))
}

test "the work is canceled if the file can't be kept up to date" {
  expect with_feed(() => {
    Fs.free_bytes = 0
    expect tasks.sleep(1h) is :canceled
  }) fails io.Error { reason: :full, .. }
}

test "the solver is told when the run is canceled" {
  expect tasks.limit_waits(1m, () => with_feed(() => {
    credit_slowly()
    if tasks.sleep(1h) is not :woke { fail NoAnswer {} }
  })) fails NoAnswer {}

  expect published()?.state == State.failed
  expect published()?.tallies.map(tally => tally.real) == [10, 10, 10]
}

const four_scans = List.filled_by(4, number => Scan {
  source: "source \"{number}\"",
  span: Span { start: number, end: number + 1 },
})

// Scan 1 keeps nothing, and scan 3 is never reached.
fn credit_scans_slowly() {
  tasks.each_index(3, number => {
    for scan in [0, 2] {
      _ = tasks.sleep(1s * (number + 1))
      visibility = Visibility { real: F64(scan + 1), imaginary: -2.0, weight: 1.0 }
      tallies.credit(baselines.all(3)[number], visibility, scan)
    }
  })
}

test "the solver sees the scans that have kept anything so far" {
  with_feed(four_scans, () => {
    expect published()?.scans?.size == 0
    credit_scans_slowly()
  })

  expect published()?.scans?.map(each => (each.scan, each.source, each.tallies[0].real))
    == [(0, `source "0"`, 2), (2, `source "2"`, 6)]
}

fn solver_sees_scans_add_up() -> Bool {
  if not Fs.files.has("live.json") { return true }
  seen = published() else return false
  scans = seen.scans else return seen.state is :failed and solver_sees_a_balance()
  solver_sees_a_balance()
    and scans.all(scan => is_balanced(scan.tallies, scan.baselines))
    and every number, whole in seen.baselines {
      own = scans.map(scan => scan.baselines[number])
      (whole.real, whole.imaginary, whole.weight)
        == (own.sum(sum => sum.real), own.sum(sum => sum.imaginary), own.sum(sum => sum.weight))
    }
}

test "whatever fails, each scan that the solver sees balances, and they add up to the whole run" {
  always(solver_sees_scans_add_up, () => simulate(() => {
    with_feed(four_scans, credit_scans_slowly) catch _ {}
  }))
}

type ScanCount = Int where 1 <= it <= 300

fn bytes_written() -> Int { Disk.write_at.calls.sum(call => call.args.data.size) }

// Returns a list of scans, each of which has kept something.
fn credit_many_scans(count: ScanCount) -> List<Scan> {
  for scan in 0..count {
    tallies.credit(baselines.all(3)[scan % 3], Visibility { real: 5.0, weight: 1.0 }, scan)
  }

  List.filled_by(count, start => Scan { source: "target", span: Span { start, end: start + 1 } })
}

test "what's written after a cancel doesn't grow with the scans" (count: ScanCount) {
  var before = 0
  expect tasks.limit_waits(1500ms, () => with_feed(credit_many_scans(count), () => {
    _ = tasks.sleep(1h)
    before = bytes_written()
    fail NoAnswer {}
  })) fails NoAnswer {}

  expect published()?.state == State.failed and solver_sees_a_balance()
  expect bytes_written() - before < 500
}

test "any other failure keeps the scans, unless the disk has no room for them" (count: ScanCount) {
  has_room = each(true, false)
  expect with_feed(credit_many_scans(count), () => {
    if not has_room { Fs.free_bytes = 500 }
    fail NoAnswer {}
  }) fails NoAnswer {}

  expect published()?.state == State.failed and solver_sees_a_balance()
  expect published()?.scans?.size == if has_room { count } else { none }
}

test "the solver is told if the folder's first sync fails" {
  // The first sync is the file's, and the second is the folder's, once the file has its name.
  Disk.sync_yielding.answer_next(:done)
  Disk.sync_yielding.answer_next(:failed(:other))
  expect with_feed(() => {}) fails io.Error { .. }
  expect published()?.state == State.failed
}
