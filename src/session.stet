// Carries out a connection's requests.
import shared_state
import server/config
import ./library { Library }
import ./refusal { Refusal }
import ./replies
import ./requests { Call, Piece }
import ./units
import ./upload { Header, Upload }

// What belongs to one connection, and ends with it.
pub type Session { upload: Upload? = none }

pub fn Session.new() -> Session { Session {} }

// Returns the reply.
pub fn Session.answer(edit self, id: Int, call: Call) -> Text fails Refusal {
  match call {
    :upload(piece) => replies.done(id, @add_piece(piece))
    :groups => {
      names = shared_state.read(Library, groups => groups.names())
      replies.done(id, replies.GroupList { groups: names })
    }
    :tracks(of) => {
      tracks = shared_state.read(Library, groups => groups.select(of.group, none))
      replies.done(id, replies.TrackList {
        tracks: tracks.map(track => replies.summary(track.value)),
      })
    }
    :remove(of) => {
      shared_state.change(Library, (groups, _) => groups.remove(of.group, of.animal))
      replies.done(id, replies.Nothing {})
    }
  }
}

// A piece that starts at frame 0 begins a new upload, in place of any that's unfinished.
fn Session.add_piece(edit self, piece: Piece) -> replies.Uploaded {
  header = Header {
    group: piece.group,
    animal: piece.animal,
    rate: units.rate(piece.fps),
    frame_count: piece.frame_count else piece.frames.size,
  }

  if piece.start == 0 { @upload = Upload.new(header) }
  if not config.has_memory_for_growth() { fail Refusal.out_of_memory }

  edit upload = @upload else fail Refusal.out_of_order
  frames = piece.frames.map(frame => frame.map(position => units.point(position)))
  upload.add(header, piece.start, frames)
  progress = replies.Uploaded { frames: upload.frames.size, stored: upload.is_complete() }
  if upload.is_complete() {
    track = Frozen.of((@upload.take() else panic("the upload is in progress")).into_track())
    shared_state.change(Library, (groups, _) => groups.add(header.group, track))
  }

  progress
}
