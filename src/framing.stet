// The layout of a stream's file: a header, and then frames that all have the same size. README.md
// gives each field. Numbers are little-endian, and the header and each frame end with a CRC-32.
import crc
import ./baselines { Antenna }
import ./visibility { IntegrationSize, sample_bytes }

pub const header_bytes = 20
pub const checksum_bytes = 4

const magic = "BCA1"
const frame_prefix_bytes = 10

pub type FrameSamples = Int where 1 <= it <= 0xffff

pub data Header {
  antenna: Antenna,
  frame_samples: FrameSamples,
  offset: Size,  // when the stream's first sample was taken, on the array's clock
}

pub type Problem =
  | not_a_stream
  | damaged_header
  | empty_frames
  | offset_too_large(offset: u64, integration: Int)
  | cut_short
  | damaged_frame(number: Int)
  | misplaced_frame(number: Int)

pub Problem is Shown {
  fn text(self) -> LogLine {
    match self {
      :not_a_stream => "this isn't an antenna's stream"
      :damaged_header => "the header's checksum is wrong"
      :empty_frames => "the header says that a frame has no samples"
      :offset_too_large(offset, integration) =>
        "the sample offset, {offset}, is larger than one integration, {integration}"
      :cut_short => "the file ends partway through a frame"
      :damaged_frame(number) => "frame {number}'s checksum is wrong"
      :misplaced_frame(number) => "frame {number} is missing, and another is in its place"
    }
  }
}

fn has_right_checksum(record: [u8]) -> Bool {
  require record.size >= checksum_bytes

  at = record.size - checksum_bytes
  crc.crc32(0, record[..at]) == record.load_le32(at)
}

pub fn parse_header(bytes: [u8], integration: IntegrationSize) -> Header {
  require bytes.size == header_bytes
  claim if succeeds { result.offset == bytes.load_le64(8) }
  claim if succeeds {
    result.antenna == bytes.load_le16(4) and result.frame_samples == bytes.load_le16(6)
  }

  claim if bytes.load_le64(8) > integration { fails }

  if not bytes.starts_with(magic) { fail Problem.not_a_stream }
  if not has_right_checksum(bytes) { fail Problem.damaged_header }
  frame_samples = FrameSamples.of(bytes.load_le16(6)) else fail Problem.empty_frames
  offset = bytes.load_le64(8)
  if offset > integration { fail Problem.offset_too_large(offset, integration) }

  Header { antenna: bytes.load_le16(4), frame_samples, offset: Int(offset) }
}

pub fn Header.frame_bytes(self) -> Size {
  frame_prefix_bytes + sample_bytes * @frame_samples + checksum_bytes
}

// The number of frames in a file of this size, or none if it doesn't end where a frame does.
pub fn Header.frames_in(self, file_bytes: Int) -> Size? {
  body_bytes = try Size.of(file_bytes - header_bytes)
  if body_bytes % @frame_bytes() == 0 { body_bytes / @frame_bytes() } else { none }
}

// Whether this is the stream's frame with this number, and its checksum is right.
pub spec fn Header.is_intact(self, frame: [u8], number: Int) -> Bool {
  frame.size == 14 + 2 * @frame_samples
    and little_endian(frame[..2]) == @antenna
    and little_endian(frame[2..10]) == number
    and little_endian(frame[frame.size - 4..]) == crc.crc32(0, frame[..frame.size - 4])
}

// Returns the samples of a frame, after checking that it's this antenna's frame with this number.
pub fn Header.unpack(self, frame: [u8], number: Size) -> [u8] {
  require frame.size == @frame_bytes()
  claim succeeds == @is_intact(frame, number)
  claim if succeeds { result == frame[10..frame.size - 4] }

  if not has_right_checksum(frame) { fail Problem.damaged_frame(number) }
  if frame.load_le16(0) != @antenna or frame.load_le64(2) != number {
    fail Problem.misplaced_frame(number)
  }

  frame[frame_prefix_bytes..frame.size - checksum_bytes]
}
