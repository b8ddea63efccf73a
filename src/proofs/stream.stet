// Why a read gives the samples that the file has for those times.
part of stream

// Samples `from` up to `to` of this frame come next after the bytes so far.
proof fn frame_follows(
  contents: [u8],
  header: Header,
  bytes: [u8],
  start: Int,
  number: Int,
  from: Int,
  to: Int,
) {
  spec frame = frame_in(contents, header, number)

  require number >= 0, 0 <= from < to <= header.frame_samples, header.is_intact(frame, number)
  require bytes.size % 2 == 0,
    start + bytes.size / 2 == header.offset + number * header.frame_samples + from
  require are_samples(bytes, contents, header, start)
  require every time in start..start + bytes.size / 2 { is_intact_at(contents, header, time) }

  claim are_samples(bytes + frame[10..frame.size - 4][2 * from..2 * to], contents, header, start)
  claim every time in start..start + bytes.size / 2 + to - from {
    is_intact_at(contents, header, time)
  }
}
