// Carries out a connection's requests.
import shared_state
import ./condition { Condition }
import ./handles { Handle, Handles }
import ./geometry { Point }
import ./library { Groups, Library }
import ./memory
import ./refusal { Refusal }
import ./replies
import ./requests { Call, Piece, Query, Refused, Request, SpeedLimit }
import ./streaming { Job, Report, Streams }
import ./units
import ./upload { Header, Upload }
import ./zone

// What belongs to one connection, and ends with it.
pub unique type Session { handles: Handles = Handles.new(), upload: Upload? = none }

pub fn Session.new() -> Session { Session {} }

// Returns the reply, or none if a measurement has begun and will post its own. It takes the
// request, so that a large one isn't held while a slow client reads the reply.
pub fn Session.reply_to(edit self, take request: Request) -> Text? {
  // Nothing that was sent before an invalid or unread upload is left for a later piece to continue.
  claim if (old request).body is :refused(refused) {
    if refused.is_upload and refused.refusal is :invalid | :out_of_memory {
      @upload is none
    } else {
      identical(self, old self)
    }
  }

  match request.body {
    :refused(refused) => @refuse(request.id, refused)
    :call(call) => @answer(request.id, call) catch refusal {
      @refuse(request.id, Refused { refusal, is_upload: call is :upload(_) })
    }
  }
}

// Two refusals of a piece drop the upload in progress. A piece that's invalid or unread may have
// begun another recording, whose later pieces would be taken for the rest of this one. And if
// uploads were kept when memory is short, each could hold the room that the others need.
fn Session.refuse(edit self, id: Int, refused: Refused) -> Text {
  claim identical(@handles, old @handles)

  if refused.is_upload and refused.refusal is :invalid | :out_of_memory { @upload = none }
  replies.refused(id, refused.refusal, refused.why)
}

fn Session.answer(edit self, id: Int, call: Call) -> Text? fails Refusal {
  // A handle keeps its meaning until it's released itself.
  claim every handle, meaning in old @handles.conditions {
    (call is :release(release) and release.handle == handle)
      or identical(@handles.conditions.get(handle), some(meaning))
  }

  // A measurement is given what its handle means now, and the tracks that were asked for.
  claim before Streams.open(job) {
    job.id == id and match call {
      :measure(query) => job.report == :totals and is_for(job, query, old @handles)
      :spans(query) => job.report == :spans and is_for(job, query, old @handles)
      else => false
    }
  }

  claim if succeeds and result is none { Streams.open returned _ }

  // Only a cancel touches a running measurement, so a release or a removal can't.
  claim before Streams.cancel(canceled) {
    call is :cancel(cancel) and canceled == cancel.measurement
  }

  claim never uses Streams except [Streams.open, Streams.cancel]

  // A track is removed only when that's asked for.
  claim before Groups.remove(_, group, animal) {
    call is :remove(of) and group == of.group and animal == of.animal
  }

  match call {
    :upload(piece) => replies.done(id, @add_piece(piece))
    :groups => {
      names = shared_state.read(Library, groups => groups.names())
      replies.done(id, replies.GroupList { groups: names })
    }
    :tracks(of) => {
      tracks = shared_state.read(Library, groups => groups.select(of.group, none))
      replies.done(id, replies.TrackList {
        tracks: tracks.map(track => replies.summary(track.value)),
      })
    }
    :remove(of) => {
      shared_state.change(Library, (groups, _) => groups.remove(of.group, of.animal))
      replies.done(id, replies.Nothing {})
    }
    :circle(circle) => {
      area = zone.Zone.circle(units.point(circle.center), units.length(circle.radius))
      @create(id, condition.in_zone(area))
    }
    :rectangle(corners) => {
      area = zone.rectangle(units.point(corners.from), units.point(corners.to))
      @create(id, condition.in_zone(area))
    }
    :polygon(polygon) => @create(id, condition.in_zone(:polygon(polygon.corners.map(units.point))))
    :near_wall(near) => @create(id, @handles.get(near.of).near_wall(units.length(near.within)))
    :window(times) => @create(id, condition.window(units.time(times.from), units.time(times.to)))
    :still(limit) => @create(id, stillness(limit))
    :moving(limit) => @create(id, stillness(limit).opposite())
    :bouts(bouts) => {
      part = @handles.get(bouts.of)
      @create(id, part.bouts(units.time(bouts.at_least), units.time(bouts.max_break)))
    }
    :after(after) => @create(id, @handles.get(after.of).after(units.time(after.lasting)))
    :opposite(part) => @create(id, @handles.get(part.of).opposite())
    :all(parts) => @create(id, @combine(parts.of, (a, b) => a.both(b)))
    :any(parts) => @create(id, @combine(parts.of, (a, b) => a.either(b)))
    :release(release) => {
      @handles.release(release.handle)
      replies.done(id, replies.Nothing {})
    }
    :measure(query) => {
      Streams.open(@job(id, :totals, query))
      none
    }
    :spans(query) => {
      Streams.open(@job(id, :spans, query))
      none
    }
    :cancel(cancel) => {
      Streams.cancel(cancel.measurement)
      replies.done(id, replies.Nothing {})
    }
  }
}

spec fn is_for(job: Job, query: Query, handles: Handles) -> Bool {
  identical(handles.conditions.get(query.of), some(job.condition))
    and any Groups.select(_, group, animal) returned tracks {
      group == query.group and animal == query.animal and tracks == job.tracks
    }
}

fn stillness(limit: SpeedLimit) -> Condition {
  condition.still(units.length(limit.speed), units.time(limit.over))
}

fn Session.create(edit self, id: Int, condition: Condition) -> Text {
  if not memory.fits_as_data() { fail Refusal.out_of_memory }
  replies.done(id, replies.Created { handle: @handles.add(condition) })
}

fn Session.combine(
  self,
  parts: [Handle],
  join: fn(Condition, Condition) -> Condition fails Refusal,
) -> Condition {
  require parts.size >= 1

  var combined = @handles.get(parts[0])
  for part in parts[1..] { combined = join(combined, @handles.get(part)) }
  combined
}

fn Session.job(self, id: Int, report: Report, query: Query) -> Job {
  Job {
    id,
    report,
    condition: @handles.get(query.of),
    tracks: shared_state.read(Library, groups => groups.select(query.group, query.animal)),
  }
}

// A piece that starts at frame 0 begins a new upload, in place of any that's unfinished.
fn Session.add_piece(edit self, piece: Piece) -> replies.Uploaded {
  // What's stored is the whole track that was sent, under the names that it was sent with.
  claim before Groups.add(_, group, track) {
    group == piece.group
      and track.animal == piece.animal
      and track.rate == units.rate(piece.fps)
      and track.frames == frames_with(old @upload, piece)
      and track.frames.size == (piece.frame_count else piece.frames.size)
  }

  // A piece only continues an upload of the same animal, at the same rate.
  claim if succeeds and piece.start > 0 {
    old @upload is some(earlier)
      and is_of(earlier.header, piece)
      and earlier.frames.size == piece.start
  }

  claim if succeeds { result.frames == frames_with(old @upload, piece).size }
  claim if succeeds and result.stored { Groups.add returned _ and @upload is none }
  claim if succeeds and not result.stored {
    @upload is some(upload)
      and is_of(upload.header, piece)
      and upload.frames == frames_with(old @upload, piece)
      and upload.frames.size < upload.header.frame_count
  }

  header = Header {
    group: piece.group,
    animal: piece.animal,
    rate: units.rate(piece.fps),
    frame_count: piece.frame_count else piece.frames.size,
  }

  if piece.start == 0 { @upload = Upload.new(header) }
  edit upload = @upload else fail Refusal.out_of_order
  if not upload.can_finish() { fail Refusal.out_of_memory }

  frames = piece.frames.map(frame => frame.map(position => units.point(position)))
  upload.add(header, piece.start, frames)
  progress = replies.Uploaded { frames: upload.frames.size, stored: upload.is_complete() }
  if upload.is_complete() {
    track = Frozen.of((@upload.take() else panic("the upload is in progress")).into_track())
    shared_state.change(Library, (groups, _) => groups.add(header.group, track))
  }

  progress
}

// The frames that earlier pieces brought, and then this one's.
spec fn frames_with(upload: Upload?, piece: Piece) -> [Point?] {
  sent = piece.frames.map(frame => frame.map(position => units.point(position)))
  if piece.start > 0 and upload is some(earlier) { earlier.frames + sent } else { sent }
}

spec fn is_of(header: Header, piece: Piece) -> Bool {
  header.group == piece.group
    and header.animal == piece.animal
    and header.rate == units.rate(piece.fps)
}
