// A connection's measurements in progress, and the replies that they have ready.
//
// Each measurement runs in a task of its own. Only the connection's task writes to the socket, so
// replies are never mixed up within a line.
must only panic explicitly

import tasks
import ./condition { Condition }
import ./group { Tracks }
import ./memory
import ./refusal { Refusal }

pub const max_open = 256

// What the client is sent for each animal.
pub type Report = totals | spans

// A job owns all that it needs, and has no handle or name to look up later. So neither releasing a
// handle nor removing a track can disturb it.
pub data Job { id: Int, report: Report, condition: Condition, tracks: Tracks }

pub shared port Streams = OpenStreams {
  open,
  is_open,
  cancel,
  is_canceled,
  next_job,
  can_post,
  post,
  close,
  has_output,
  take_output,
  is_idle,
  changes,
}

pub type OpenStreams {
  ids: Set<Int> = Set(),
  canceled_ids: Set<Int> = Set(),
  new_jobs: Deque<Job> = Deque(),
  outbox: Text = "",
  changed: tasks.Notify,
}
  // Nothing else cancels a measurement, or changes a job that's waiting.
  claim every pub method except [cancel] { (old @canceled_ids).has_all(@canceled_ids) }
  claim every pub method except [open, next_job] { identical(@new_jobs, old @new_jobs) }

  // A reply stays in the outbox until it's taken to be sent.
  claim every pub method except [post, close, take_output] { @outbox == old @outbox }

pub fn new() -> OpenStreams { OpenStreams { changed: tasks.Notify.new() } }

// This is woken by every change.
pub fn OpenStreams.changes(self) -> tasks.Notify { @changed }

// ## For the connection's task

pub fn OpenStreams.open(edit self, take job: Job) fails Refusal {
  claim succeeds == (old @ids.size < max_open)
  claim identical(
    @new_jobs.items(),
    (old @new_jobs).items() + if succeeds { [old job] } else { [] },
  )

  if @ids.size >= max_open { fail Refusal.too_many_measurements }
  _ = @ids.add(job.id)
  @new_jobs.push_back(job)
  @changed.wake_all()
}

// The measurement's own task sends its last reply, so that no result can follow that.
pub fn OpenStreams.cancel(edit self, id: Int) fails Refusal {
  claim succeeds == (old self).is_open(id) and if succeeds { @is_canceled(id) }
  claim every other in @canceled_ids { other == id or (old @canceled_ids).has(other) }

  if not @is_open(id) { fail Refusal.no_such_measurement }
  _ = @canceled_ids.add(id)
  @changed.wake_all()
}

pub fn OpenStreams.is_open(self, id: Int) -> Bool { @ids.has(id) }

pub fn OpenStreams.is_idle(self) -> Bool { @ids.is_empty() and @outbox.is_empty() }

pub fn OpenStreams.has_output(self) -> Bool { not @outbox.is_empty() }

pub fn OpenStreams.take_output(edit self) -> Text {
  claim result == old @outbox and @outbox.is_empty()

  if @has_output() { @changed.wake_all() }
  replace(edit @outbox, "")
}

// ## For the measurements' tasks

pub fn OpenStreams.next_job(edit self) -> Job? {
  claim identical(result, (old @new_jobs).items().first())
  claim identical(@new_jobs.items(), (old @new_jobs).items()[Int(result is not none)..])

  @new_jobs.pop_front()
}

pub fn OpenStreams.is_canceled(self, id: Int) -> Bool { @canceled_ids.has(id) }

pub fn OpenStreams.can_post(self) -> Bool { @outbox.size < memory.full_outbox_size }

pub fn OpenStreams.post(edit self, reply: Str) {
  claim @outbox == old @outbox + reply

  @outbox.add(reply)
  @changed.wake_all()
}

pub fn OpenStreams.close(edit self, id: Int, last_reply: Str) {
  claim @outbox == old @outbox + last_reply and not @is_open(id)

  @ids.swap_remove(id)
  @canceled_ids.swap_remove(id)
  @post(last_reply)
}
