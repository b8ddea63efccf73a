// Reads the antennas' files.
part proofs/stream

import io
import tasks
import ./baselines { Antenna, AntennaCount }
import ./framing { Header, Problem, checksum_bytes, header_bytes }
import ./spans { Span }
import ./visibility { Block, IntegrationSize, sample_bytes }

// An open stream. It keeps no position, so any core can read any part of it.
pub type Stream {
  file: io.File,
  opened: io.Stat,
  last_checksum: List<u8>,      // what the file ended with when it was opened
  pub readonly header: Header,  // the file's, with any delay added to its offset
  pub readonly span: Span?,     // when its samples were taken, or none if it has no frames
}
  claim if @span is some(taken) { taken.start == @header.offset }

pub data BadStream { name: Text, problem: Problem }

pub BadStream is Shown {
  fn text(self) -> LogLine { "{@name}: {@problem}" }
}

fn bad(file: io.File, problem: Problem) -> BadStream { BadStream { name: file.name, problem } }

// How long a recorder has to finish adding frames, and how often to see whether it has.
const max_append_time = 2s
const append_poll_time = 5ms

// Adding frames isn't one step, even in one `write`. The file's time changes first, and then it
// grows a page at a time. Only waiting tells that from a file that was touched or cut off, so this
// looks again for about `max_append_time`, and then returns what it sees.
fn wait_for_append(file: io.File, looks_midway: fn(io.Stat) -> Bool) -> io.Stat {
  for _ in 0..max_append_time.ms() / append_poll_time.ms() {
    stat = file.stat()
    if not looks_midway(stat) { return stat }
    if tasks.sleep(append_poll_time) is not :woke { fail file.error(:canceled) }
  }

  file.stat()
}

fn open(path: Path, integration: IntegrationSize) -> Stream {
  claim if succeeds { result.header.offset <= integration }

  file = io.open(path)
  found = file.stat()
  if found.kind is :folder { fail file.error(:is_folder) }
  if found.kind is not :file { fail file.error(:not_file) }
  if found.size < header_bytes { fail bad(file, :not_a_stream) }

  bytes = file.read_exact(0, header_bytes) else fail file.error(:changed)
  header = framing.parse_header(bytes, integration) catch problem { fail bad(file, problem) }
  stat = wait_for_append(file, now => header.frames_in(now.size) is none)
  frames = header.frames_in(stat.size) else fail bad(file, :cut_short)

  samples = frames * header.frame_samples
  span = spans.between(header.offset, header.offset + samples)
  last_checksum = checksum_before(file, stat.size) else fail file.error(:changed)
  Stream { file, opened: stat, last_checksum, header, span }
}

fn checksum_before(file: io.File, end: Int) -> List<u8>? {
  file.read_exact(end - checksum_bytes, checksum_bytes)
}

// Whether the file has a new time but the same size, as it also does when an append has just begun.
fn Stream.looks_touched(self, now: io.Stat) -> Bool {
  now.size == @opened.size and now.modified != @opened.modified
}

// Whether the file has been written over, cut or only touched, since another recording's frames
// would pass for this one's. A recorder may go on adding frames, though, so a file that has grown
// only needs to have the frame that was its last.
fn Stream.was_disturbed(self, now: io.Stat) -> Bool {
  (now.size <= @opened.size and now.modified != @opened.modified)
    or checksum_before(@file, @opened.size) != @last_checksum
}

// A frame of a file with these contents, or nothing if the file doesn't have all of it.
spec fn frame_in(contents: [u8], header: Header, number: Int) -> [u8] {
  size = 14 + 2 * header.frame_samples
  at = 20 + number * size
  if 0 <= at <= contents.size - size { contents[at..at + size] } else { [] }
}

// The two bytes of the sample that was taken at this time.
spec fn sample_in(contents: [u8], header: Header, time: Int) -> (u8?, u8?) {
  index = time - header.offset
  frame = frame_in(contents, header, index / header.frame_samples)
  at = 10 + 2 * (index % header.frame_samples)
  (frame.get(at), frame.get(at + 1))
}

// Whether the bytes are the file's samples from this time on.
spec fn are_samples(bytes: [u8], contents: [u8], header: Header, start: Int) -> Bool {
  every index in 0..bytes.size / 2 {
    sample_in(contents, header, start + index) == (bytes.get(2 * index), bytes.get(2 * index + 1))
  }
}

spec fn is_intact_at(contents: [u8], header: Header, time: Int) -> Bool {
  number = (time - header.offset) / header.frame_samples
  header.is_intact(frame_in(contents, header, number), number)
}

// Whether the signal is all that this stream recorded. Nothing can prove that a file stays as it
// is, so this says that every read so far has agreed with a file that has those samples.
pub spec fn Stream.recorded(self, signal: Block) -> Bool {
  @span == signal.span and any contents: List<u8> {
    io.holds(@file.name, contents)
      and are_samples(signal.bytes, contents, @header, signal.span.start)
  }
}

// Returns the samples that were taken during the window, or none if the stream has none of them.
pub fn Stream.read(self, window: Span) -> Block? {
  claim never uses files except [files.read]
  claim if succeeds { result?.span == @span?.shared_with(window) }

  // Each sample is the one that the file has for that moment, and its frame is intact.
  claim every contents: List<u8> {
    if succeeds and result is some(block) and io.holds(@file.name, contents) {
      are_samples(block.bytes, contents, @header, block.span.start)
        and every time in block.span.start..block.span.end { is_intact_at(contents, @header, time) }
    }
  }

  claim every signal: Block {
    if succeeds and @recorded(signal) { visibility.is_excerpt(result, signal, window) }
  }

  span = try @span?.shared_with(window)
  (frame_samples, frame_bytes) = (@header.frame_samples, @header.frame_bytes())

  // These count from the stream's first sample.
  (start, end) = (span.start - @header.offset, span.end - @header.offset)
  (first_frame, end_frame) = (start / frame_samples, end.ceil_div(frame_samples))
  frames = @file.read_exact(
    header_bytes + first_frame * frame_bytes,
    (end_frame - first_frame) * frame_bytes,
  ) else fail @file.error(:changed)
  stat = wait_for_append(@file, now => @looks_touched(now))
  if @was_disturbed(stat) { fail @file.error(:changed) }

  var bytes = List<u8>()
  bytes.reserve(sample_bytes * span.size())
  for number in first_frame..end_frame {
    invariant bytes.size == 2 * (min(max(number * frame_samples, start), end) - start)
    invariant every contents: List<u8> {
      if io.holds(@file.name, contents) {
        are_samples(bytes, contents, @header, span.start)
          and every time in span.start..span.start + bytes.size / 2 {
            is_intact_at(contents, @header, time)
          }
      }
    }

    frame = frames.chunk(number - first_frame, frame_bytes)
    samples = @header.unpack(frame, number) catch problem { fail bad(@file, problem) }
    from = max(start - number * frame_samples, 0)
    to = min(end - number * frame_samples, frame_samples)
    prove number * frame_samples + from == start + bytes.size / 2
    prove from < to
    prove every contents: List<u8> {
      if io.holds(@file.name, contents) { frame == frame_in(contents, @header, number) }
    }

    prove every contents: List<u8> {
      if io.holds(@file.name, contents) {
        are_samples(bytes + samples[2 * from..2 * to], contents, @header, span.start)
          and every time in span.start..span.start + bytes.size / 2 + to - from {
            is_intact_at(contents, @header, time)
          }
      }
    } by {
      frame_follows(contents, @header, bytes, span.start, number, from, to)
    }

    bytes.extend(samples[sample_bytes * from..sample_bytes * to])
  }

  block = Block { span, bytes }
  prove every signal: Block {
    every contents: List<u8> {
      if io.holds(@file.name, contents)
          and @span == signal.span
          and are_samples(signal.bytes, contents, @header, signal.span.start) {
        visibility.is_excerpt(block, signal, window)
      }
    }
  }

  block
}

// Whether this is the same file as the original, with each of its samples taken that much later.
pub spec fn Stream.lags(self, original: Stream, delay: Int) -> Bool {
  @file.name == original.file.name
    and @header.antenna == original.header.antenna
    and @header.frame_samples == original.header.frame_samples
    and @header.offset == original.header.offset + delay
    and match original.span {
      some(was) =>
        @span is some(now) and now.start == was.start + delay and now.end == was.end + delay
      none => @span is none
    }
}

fn Stream.delay(edit self, samples: Size) {
  claim @lags(old self, samples)

  // The correlator's claims are about what was `recorded`. No sample of that is lost or changed.
  claim every signal: Block {
    every moved: Block {
      if moved.bytes == signal.bytes and moved.span.start == signal.span.start + samples {
        @recorded(moved) == (old self).recorded(signal)
      }
    }
  }

  @header.offset += samples
  @span = @span.map(taken => Span { start: taken.start + samples, end: taken.end + samples })
}

pub type BadArray = repeated(antenna: Antenna, first: Text, second: Text) | missing(antenna: Int)

pub BadArray is Shown {
  fn text(self) -> LogLine {
    match self {
      :repeated(antenna, first, second) => "antenna {antenna} has two streams, {first} and {second}"
      :missing(antenna) => "there's no stream for antenna {antenna}"
    }
  }
}

// All the antennas' streams, by antenna, and the integration size that they're correlated at.
pub type Recording { pub readonly streams: List<Stream>, pub readonly integration: IntegrationSize }
  claim every stream in @streams { stream.header.offset <= @integration }
  claim every antenna, stream in @streams { stream.header.antenna == antenna }

pub fn Recording.antennas(self) -> AntennaCount { @streams.size }

pub fn Recording.offsets(self) -> List<Size> { @streams.map(stream => stream.header.offset) }

// Whether each antenna's stream is the original's, moved by that antenna's own delay.
pub spec fn Recording.lags(self, original: Recording, delays: [Size]) -> Bool {
  @integration == original.integration
    and @streams.size == original.streams.size
    and @streams.size == delays.size
    and every antenna, stream in @streams {
      stream.lags(original.streams[antenna], delays[antenna])
    }
}

// Adds each antenna's delay to its sample offset.
pub fn Recording.delay(edit self, delays: [Size]) {
  proved require delays.size == @streams.size
  proved require every antenna, stream in @streams {
    stream.header.offset + delays[antenna] <= @integration
  }

  claim @lags(old self, delays)

  for antenna, samples in delays { @streams[antenna].delay(samples) }
}

// When the last antenna stopped recording, or 0 if none recorded anything.
pub fn Recording.end(self) -> Size {
  claim every stream in @streams {
    if stream.span is some(span) { span.end <= result }
  }

  @streams.filter_map(stream => stream.span?.end).max() else 0
}

// Opens one stream for each antenna. The paths may be in any order.
pub fn open_all(paths: [Path], integration: IntegrationSize) -> Recording {
  claim if succeeds { result.integration == integration }

  var streams = List<Stream>()
  for path in paths { streams.push(open(path, integration)) }

  streams.sort_by_int(stream => stream.header.antenna)
  for index, stream in streams {
    antenna = stream.header.antenna
    if antenna > index { fail BadArray.missing(index) }
    if antenna < index {
      fail BadArray.repeated(antenna, streams[index - 1].file.name, stream.file.name)
    }
  }

  Recording { streams, integration }
}
