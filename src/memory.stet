// The memory budget: what each thing takes, and whether there's room for it.
//
// Once 75% of the memory limit is in use, the runtime stops any task that needs a few megabytes,
// and a connection's task takes its handles with it. So all that's large asks for room first:
// - Data, which is tracks, uploads and handles, is taken until 70% is in use.
// - Work, which is measurements and long lines, is taken until 72% is in use. So a server that's
//   full of data has about 2% left to work in, and a measurement that needs more is `stopped`.
// - The 3% from there to 75% is for what connections hold without asking.
import runtime
import serving
import server/config
import server/slots
import ./ledger { Share }
import ./refusal { Refusal }

// The 70% is the server library's, and the 75% is the runtime's.
const work_percent = 72

// ## What a connection holds without asking

// There's a connection for each 8 MB of the limit, and each may hold about 3% of that.
const limit_per_connection = 8 << 20
pub const bytes_per_connection = 256 << 10

// A line of this size is read however little memory there is. A longer one comes in such parts.
pub const short_line_size = 16 << 10

// Measurements pause while this much is unsent, so a slow reader doesn't fill the server's memory.
pub const full_outbox_size = 64 << 10

pub fn max_connections() -> Int? {
  runtime.read(:memory_limit).map(limit => max(limit / limit_per_connection, 1))
}

// ## Data

// A frame takes 9 bytes. An upload's list of them may be half empty, and is copied once at the end.
pub const held_bytes_per_frame = 2 * 9
pub const peak_bytes_per_frame = 3 * 9

pub fn fits_as_data(bytes: Int = 0) -> Bool { config.has_memory_for_growth(ledger.total() + bytes) }

// ## Work

// A long line's list may be half empty.
pub const held_bytes_per_line_byte = 2

// The most that parsing and answering a line takes, as for an `all` of [1,1,…].
pub const parsed_bytes_per_line_byte = 14

// A measurement's tasks hold this much besides their stacks, mostly in lists of its tracks.
pub const job_bytes = 32 << 10

// A page of spans, and the copies of its reply on their way to the socket.
pub const span_page_bytes = 256 << 10

// Judging a track takes a byte for each verdict. If that comes to no more than this, it never
// waits for memory.
const small_work_bytes = 1 << 20

const runtime_page_size = 4096

// The answer only lasts until another task runs, so longer work has to `reserve` its room.
pub fn fits_as_work(bytes: Size) -> Bool {
  not serving.lasts_past(work_percent, (ledger.total() + bytes).ceil_div(runtime_page_size))
}

// Returns room for a measurement, or stops it if that doesn't fit.
pub fn reserve(bytes: Size) -> Share {
  if not fits_as_work(bytes) {
    Log.line("a measurement was stopped: there's no room for its {bytes} bytes")
    fail Refusal.stopped
  }

  share = Share.new()
  share.resize(bytes)
  share
}

// Runs part of a measurement with that much reserved. Large work first queues for its quota, so
// that it isn't stopped just for coming all at once.
pub inline fn with_room<R>(bytes: Size, work: fn() -> R fails Refusal) -> R {
  if bytes <= small_work_bytes { return with_reserved(bytes, work) }
  slots.run_when_free_by_size(
    "judging",
    bytes,
    large_work_quota(),
    forever,
    () => with_reserved(bytes, work),
  ) else fail Refusal.canceled
}

inline fn with_reserved<R>(bytes: Size, work: fn() -> R fails Refusal) -> R {
  _room = reserve(bytes)
  work()
}

// What large work may hold at once: half of what stored data leaves, so that uploads have some too.
// It leaves out the ledger, which holds that very work.
fn large_work_quota() -> Size {
  limit = runtime.read(:memory_limit) else return Size.max_items() / 2
  max(limit / 100 * work_percent - (runtime.read(:memory_long_lived) else 0), 0) / 2
}
