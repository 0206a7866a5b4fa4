// A track that's arriving in pieces, since a long one doesn't fit in a line.
import ./geometry { Point }
import ./ledger { Share }
import ./memory { held_bytes_per_frame, peak_bytes_per_frame }
import ./refusal { Refusal }
import ./track { FrameCount, Millihertz, Name, Track }

// Every piece repeats this, so that it can't be added to the wrong track.
pub data Header { group: Name, animal: Name, rate: Millihertz, frame_count: FrameCount }

pub unique type Upload {
  pub readonly header: Header,
  pub readonly frames: List<Point?> = [],
  share: Share,
}
  claim @frames.size <= @header.frame_count

pub fn Upload.new(header: Header) -> Upload {
  claim result.header == header and result.frames.is_empty()

  Upload { header, share: Share.new() }
}

// Whether the rest of it fits in memory. What it holds so far is in the ledger already.
pub fn Upload.can_finish(self) -> Bool {
  held = held_bytes_per_frame * @frames.size
  memory.fits_as_data(peak_bytes_per_frame * @header.frame_count - held)
}

// `start` is the number of the piece's first frame.
pub fn Upload.add(edit self, header: Header, start: Int, piece: [Point?]) {
  // A missing or repeated piece would shift the time of every later frame.
  claim succeeds
    == (header == old @header
      and start == old @frames.size
      and start + piece.size <= header.frame_count)
  claim @frames == if succeeds { old @frames + piece } else { old @frames }
  claim @header == old @header

  if header != @header or start != @frames.size { fail Refusal.out_of_order }
  if piece.size > header.frame_count - start { fail Refusal.too_many_frames }
  @frames.extend(piece)
  @share.resize(held_bytes_per_frame * @frames.size)
}

pub fn Upload.is_complete(self) -> Bool { @frames.size == @header.frame_count }

pub fn Upload.into_track(take self) -> Track {
  // Nobody measures half a track.
  proved require @is_complete()
  claim result.frames == old @frames and result.frames.size == old @header.frame_count
  claim result.animal == old @header.animal and result.rate == old @header.rate

  var frames = take @frames
  frames.shrink_to_fit()
  Track { animal: @header.animal, rate: @header.rate, frames }
}
