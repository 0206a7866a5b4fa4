// Carries out a connection's requests.
import shared_state
import server/config
import ./library { Library }
import ./refusal { Refusal }
import ./replies
import ./requests { Call, Upload }
import ./track { Track }
import ./units

// Returns the reply.
pub fn answer(id: Int, call: Call) -> Text fails Refusal {
  match call {
    :upload(upload) => replies.done(id, store(upload))
    :groups => {
      names = shared_state.read(Library, groups => groups.names())
      replies.done(id, replies.GroupList { groups: names })
    }
    :tracks(of) => {
      tracks = shared_state.read(Library, groups => groups.select(of.group, none))
      replies.done(id, replies.TrackList {
        tracks: tracks.map(track => replies.summary(track.value)),
      })
    }
    :remove(of) => {
      shared_state.change(Library, (groups, _) => groups.remove(of.group, of.animal))
      replies.done(id, replies.Nothing {})
    }
  }
}

fn store(upload: Upload) -> replies.Uploaded {
  if not config.has_memory_for_growth() { fail Refusal.out_of_memory }
  frames = upload.frames.map(frame => frame.map(position => units.point(position)))
  track = Frozen.of(Track { animal: upload.animal, rate: units.rate(upload.fps), frames })
  shared_state.change(Library, (groups, _) => groups.add(upload.group, track))
  replies.Uploaded { frames: track.frames.size }
}
