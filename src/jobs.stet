// Runs a connection's measurements, and posts each animal's result as soon as it's ready.
import cores
import semaphore
import tasks
import ./condition { Condition }
import ./handles { Handles }
import ./library { Library }
import ./measurement { longest_visit_rule, measure }
import ./memory
import ./refusal { Refusal }
import ./replies
import ./spans
import ./streaming { Job, Streams }
import ./track { Track }

// This limits a connection's share of the memory and the cores.
const max_animals_at_once = 4

// memory.span_page_bytes has to cover this many.
const spans_in_reply = 1000

// A job waits for a turn before each animal, so a short one isn't stuck behind whole groups.
shared port Turns = semaphore.Semaphore

// Runs jobs as they're opened, until it's canceled.
pub fn run_all() {
  // A job looks nothing up, so what has been released or removed since can't matter.
  claim never uses Handles.get
  claim never uses Library

  with Turns = semaphore.Semaphore.new(max_animals_at_once) {
    tasks.workers(
      max_tasks: streaming.max_open,
      () => Streams.changes().wait_for_item(() => Streams.next_job()),
      job => {
        claim before Streams.close(id, reply) { id == job.id and run(job) returned reply }
        claim Streams.close.calls.size == 1

        Streams.close(job.id, run(job))
      },
    )
  }
}

// Returns the job's last reply. There is one however it ends, or the client would wait forever.
fn run(job: Job) -> Text {
  // It's only called done if every animal's result was posted.
  claim before replies.done<replies.Streamed>(id, streamed) {
    id == job.id and streamed.animals == job.tracks.size and stream(job) returned _
  }

  tasks.isolated(
    () => tasks.cancel_when(() => stream(job), () => wait_for_cancel(job.id))
  ) catch e {
    return match e {
      Refusal(refusal) => replies.refused(job.id, refusal)
      tasks.CancelReason(_) => replies.refused(job.id, :canceled)
      tasks.StopReport(report) => {
        Log.line("a measurement was stopped: {report}")
        replies.refused(job.id, :stopped)
      }
    }
  }

  replies.done(job.id, replies.Streamed { animals: job.tracks.size })
}

fn wait_for_cancel(id: Int) {
  _ = Streams.changes().wait_until(forever, () => Streams.is_canceled(id))
}

fn stream(job: Job) {
  // Each of the job's tracks is measured once, in order, against the job's own condition.
  claim before post_totals(id, condition, track) {
    job.report == :totals and is_next(job, post_totals.calls.size, id, condition, track)
  }

  claim before post_spans(id, condition, track) {
    job.report == :spans and is_next(job, post_spans.calls.size, id, condition, track)
  }

  claim if succeeds {
    post_totals.calls.size + post_spans.calls.size == job.tracks.size
  }

  _room = memory.reserve(memory.job_bytes)
  for track in job.tracks {
    semaphore.with_permit(Turns, () => match job.report {
      :totals => post_totals(job.id, job.condition, track.value)
      :spans => post_spans(job.id, job.condition, track.value)
    })
  }
}

spec fn is_next(job: Job, done: Int, id: Int, condition: Condition, track: Track) -> Bool {
  id == job.id
    and identical(condition, job.condition)
    and 0 <= done < job.tracks.size
    and track == job.tracks[done].value
}

fn post_totals(id: Int, condition: Condition, track: Track) {
  claim before Streams.post(reply) {
    reply == replies.result(
      id,
      replies.measured(
        track,
        measure(track.frames, condition.judge(track), longest_visit_rule(condition, track.rate)),
      ),
    )
  }

  claim if succeeds { Streams.post.calls.size == 1 }

  // A verdict takes one byte.
  measured = compute(
    condition.peak_lists() * track.frames.size,
    () => measure(track.frames, condition.judge(track), longest_visit_rule(condition, track.rate)),
  )
  post(replies.result(id, replies.measured(track, measured)))
}

fn post_spans(id: Int, condition: Condition, track: Track) {
  // Each page begins where the one before ended, and is posted once.
  claim before spans.page(verdicts, start, _) {
    verdicts == condition.verdicts(track)
      and Streams.post.calls.size == spans.page.calls.size
      and if spans.page.calls.size == 0 {
        start == 0
      } else {
        last spans.page returned page and start == page.end
      }
  }

  claim before Streams.post(reply) {
    last spans.page returned page
      and reply == replies.result(id, replies.SpanList {
        animal: track.animal,
        spans: page.spans,
        more: page.end < track.frames.size,
      })
  }

  claim if succeeds {
    Streams.post.calls.size == spans.page.calls.size
      and last spans.page returned page
      and page.end == track.frames.size
  }

  _room = memory.reserve(memory.span_page_bytes)

  // `Frozen.of` needs room for a second list, and from then on the runtime counts the verdicts.
  bytes = max(condition.peak_lists(), 2) * track.frames.size
  verdicts = compute(bytes, () => Frozen.of(condition.judge(track)))
  var start: Size = 0
  loop {
    page = spans.page(verdicts.value, start, spans_in_reply)
    more = page.end < track.frames.size
    post(replies.result(id, replies.SpanList { animal: track.animal, spans: page.spans, more }))
    if not more { return }
    if not tasks.yield_now() { fail Refusal.canceled }
    start = page.end
  }
}

fn post(reply: Str) {
  if not Streams.changes().wait_until(forever, () => Streams.can_post()) { fail Refusal.canceled }
  Streams.post(reply)
}

// Runs work that needs that many bytes on any free core.
inline fn compute<R: Copy + Owned>(bytes: Size, work: pure fn() -> R allowing tasks.Pauses) -> R {
  memory.with_room(bytes, () => cores.compute(work) else fail Refusal.canceled)
}
