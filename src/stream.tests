import system { FakeDisk }
import tasks
import ./helpers { record }

with Fs, Disk, FileInfo, FileControl = FakeDisk.new()

const parts: List<Int> = [0, 1, 2, 3, 4, 5, 6, 7, 8, 9, 10, 11]

// Reads all of a file, in a run whose integrations have 4 samples.
fn read_whole(file: [u8]) -> Block? {
  Fs.files["a"] = file
  open("a", 4).read(Span { start: 0, end: 100 })
}

test "any window gets just its own samples, placed by the stream's offset" {
  Fs.files["a"] = record(0, 3, each(1, 2, 3, 6), parts)
  stream = open("a", 4)
  for end in 1..12 {
    for start in 0..end {
      (from, to) = (max(start, 3), min(end, 9))
      block = stream.read(Span { start, end })
      expect block?.span == spans.between(from, to)
      if block is some(found) {
        expect found.bytes == parts[2 * (from - 3)..2 * (to - 3)].map(part => u8(part))
      }
    }
  }
}

test "a delay moves all of its own stream's samples, and no other's" {
  for antenna in 0..3 { Fs.files["s{antenna}"] = record(antenna, 1, 2, parts) }
  var recording = open_all(["s2", "s0", "s1"], 4)
  recording.delay([3, 0, 1])
  for antenna, start in [4, 1, 2] {
    expect recording.streams[antenna].read(Span { start: 0, end: 100 })
      == Block { span: Span { start, end: start + 6 }, bytes: parts.map(part => u8(part)) }
  }
}

test "an offset may be one integration, and no more" {
  expect read_whole(record(0, 4, 2, parts))?.span == Span { start: 4, end: 10 }
  offset = each(5, u64.max_value())
  expect read_whole(record(0, offset, 2, parts)) fails BadStream {
    problem: :offset_too_large(_, 4),
    ..,
  }
}

test "a stream may have no frames, but a frame needs samples" {
  expect read_whole(record(0, 0, 2, [])) is none
  expect read_whole(record(0, 0, 0, [])) fails BadStream { problem: :empty_frames, .. }
}

test "a change to any byte is refused" {
  var file = record(0, 1, 2, parts)
  at = each(0..74)
  file[at] ^= 0x10
  expect file.size == 74
  match at {
    0..=3 => expect read_whole(file) fails BadStream { problem: :not_a_stream, .. }
    4..=19 => expect read_whole(file) fails BadStream { problem: :damaged_header, .. }
    else => expect read_whole(file) fails BadStream { problem: :damaged_frame(_), .. }
  }
}

test "a file that's cut off is refused" {
  file = record(0, 0, 2, parts)
  expect read_whole(file[..each(0, 19)]) fails BadStream { problem: :not_a_stream, .. }
  expect read_whole(file[..file.size - 1]) fails BadStream { problem: :cut_short, .. }
}

test "a lost frame, or one from another antenna, is refused" {
  (file, other) = (record(0, 0, 2, parts), record(1, 0, 2, parts))
  expect read_whole(concat([file[..38], each(file[56..], other[38..])])) fails BadStream {
    problem: :misplaced_frame(1),
    ..,
  }
}

test "a file that shrinks during the run is refused" {
  Fs.files["a"] = record(0, 0, 2, parts)
  stream = open("a", 4)
  io.open_to_write("a").resize(38)
  expect stream.read(Span { start: 0, end: 6 }) fails io.Error { reason: :changed, .. }
}

// Writes over the file in place a little later, as `cp` does.
fn overwrite(contents: [u8]) {
  Fs.time += 1_000_000_000
  file = io.open_to_write("a")
  file.resize(0)
  file.write_at(0, contents)
}

test "a file that another night's is copied over during the run is refused" {
  Fs.files["a"] = record(0, 0, 2, parts)
  stream = open("a", 4)
  expect stream.read(Span { start: 0, end: 2 })?.bytes == [0, 1, 2, 3]
  overwrite(record(0, 0, 2, parts.reversed()))
  expect stream.read(Span { start: 2, end: 4 }) fails io.Error { reason: :changed, .. }
}

// Changes the file's time, and nothing else.
fn touch() {
  Fs.time += 1_000_000_000
  io.open_to_write("a", durable: false).write_at(0, "B")
}

// Adds bytes as one `write` does on Linux, which isn't in one step. First the file's time changes,
// and then it grows a page at a time.
fn append(bytes: [u8], page_bytes: Int, pause: Duration) {
  touch()
  for page in bytes.chunks(page_bytes) {
    _ = tasks.sleep(pause)
    io.open_to_write("a", durable: false).add(page)
  }
}

test "a frame that's being added doesn't fail a read" {
  longer = record(0, 0, 2, parts + [99, 99, 99, 99])
  Fs.files["a"] = longer[..74]
  stream = open("a", 4)
  (_, block) = tasks.all(
    () => append(longer[74..], 18, 5ms),
    () => {
      _ = tasks.sleep(1ms)
      stream.read(Span { start: 0, end: 100 })
    },
  )

  expect block?.bytes == parts.map(part => u8(part))
}

type Frames = Int where 1 <= it <= 9
type Part = Int where 0 <= it < 12
type PageBytes = Int where 8 <= it <= 40
type Millis = Int where 0 <= it <= 20

// One `write` of whole frames, which comes a while after the last.
data Append { after: Millis, frames: Frames, page_bytes: PageBytes, pause: Millis }

test "whenever whole frames are added, a stream opens, and every read gives what it had then" (
  appends: [Append; 3],
  opens_after: Millis,
) {
  all_parts = List.filled_by(4 * (3 + appends.sum(each => each.frames)), at => at % 251)
  whole = record(0, 0, 2, all_parts)
  Fs.files["a"] = whole[..74]
  _ = tasks.all(
    () => for each in appends {
      _ = tasks.sleep(1ms * each.after)
      from = Fs.files["a"].size
      append(whole[from..from + 18 * each.frames], each.page_bytes, 1ms * each.pause)
    },
    () => {
      _ = tasks.sleep(1ms * opens_after)
      stream = open("a", 4)
      samples = stream.span?.end else 0
      expect samples >= 6
      for _ in 0..20 {
        expect stream.read(Span { start: 0, end: 100 })?.bytes
          == all_parts[..2 * samples].map(part => u8(part))
        _ = tasks.sleep(7ms)
      }
    },
  )
}

test "a file that's touched, cut or corrected, and doesn't grow, is refused" {
  Fs.files["a"] = record(0, 0, 2, parts)
  stream = open("a", 4)
  match each(0..3) {
    0 => touch()
    1 => overwrite(record(0, 0, 2, parts[..8]))
    else => Change.corrected(0).apply()
  }

  expect stream.read(Span { start: 0, end: 2 }) fails io.Error { reason: :changed, .. }
}

// What may happen to a file of three frames while it's being read.
type Change =
  | grows(by: Frames)
  | renamed_over(frames: Frames)
  | copied_over(frames: Frames)
  | corrected(at: Part)

fn Change.apply(self) {
  match self {
    :grows(by) => overwrite(record(0, 0, 2, parts + List.filled(4 * by, 99)))
    :renamed_over(frames) => io.save("a", record(0, 0, 2, List.filled(4 * frames, 99)))
    :copied_over(frames) => overwrite(record(0, 0, 2, List.filled(4 * frames, 99)))
    :corrected(at) =>
      overwrite(record(0, 0, 2, parts.map(part => if part == at { 99 } else { part })))
  }
}

test "whatever happens to a file, a read gives what it held at the start, or fails" (
  change: Change,
) {
  Fs.files["a"] = record(0, 0, 2, parts)
  stream = open("a", 4)
  change.apply()
  start = each(0..6)
  block = stream.read(Span {
    start,
    end: start + each(1, 100),
  }) catch io.Error { reason: :changed, .. } {
    expect change is :copied_over(_) | :corrected(_)
    return
  }

  expect block is some(found)
    and found.bytes == parts[2 * start..2 * found.span.end].map(part => u8(part))
}

test "each antenna needs exactly one stream, in any order" {
  for antenna in 0..3 { Fs.files["s{antenna}"] = record(antenna, 0, 2, parts) }
  expect open_all(["s2", "s0", "s1"], 4).streams.map(stream => stream.header.antenna) == [0, 1, 2]
  expect open_all(["s2", "s0"], 4) fails BadArray.missing(1)
  expect open_all(["s1", "s0", "s1"], 4) fails BadArray.repeated(1, _, _)
}
