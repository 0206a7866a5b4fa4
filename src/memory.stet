// Whether there's room for more data, or for more work.
//
// Once 75% of the memory is in use, the runtime stops any task that needs a few megabytes, and a
// connection's task takes its handles with it. So all that's large asks for room first. The
// runtime's own tests count stored tracks, handles and other Frozen values, but not what a task
// holds for itself, so those sizes are kept in a ledger.
import runtime
import serving
import server/config

// Data may fill 70%, so a full server can still work. The other 3% is for what connections hold
// without asking, which is talk.stet's `memory_per_connection`.
const work_percent = 72

const page_size = 4096

shared port Shares = Ledger { open, resize, close, total }

default Shares = Ledger {}

type Ledger { sizes: Map<Int, Size> = Map(), sum: Int = 0, next_id: Int = 0 }

fn Ledger.open(edit self) -> Int {
  @next_id += 1
  @next_id
}

fn Ledger.resize(edit self, id: Int, bytes: Size) {
  @sum += bytes - (@sizes.get(id) else 0)
  @sizes[id] = bytes
}

fn Ledger.close(edit self, id: Int) { @sum -= @sizes.swap_remove(id) else 0 }

fn Ledger.total(self) -> Int { @sum }

// Memory that counts as used until this is dropped, however its connection ends.
pub unique type Share { id: Int } cleanup Shares.close(id)

pub fn Share.new() -> Share { Share { id: Shares.open() } }

pub fn Share.resize(self, bytes: Size) { Shares.resize(@id, bytes) }

// Returns true if that many more bytes of data fit.
pub fn has_room(bytes: Int = 0) -> Bool { config.has_memory_for_growth(Shares.total() + bytes) }

// For work that's over before any other task runs. Longer work has to `reserve` its room.
pub fn has_room_for_work(bytes: Size) -> Bool {
  not serving.lasts_past(work_percent, (Shares.total() + bytes).ceil_div(page_size))
}

// Returns room for work that will end, or none if it doesn't fit.
pub fn reserve(bytes: Size) -> Share? {
  if not has_room_for_work(bytes) { return none }
  share = Share.new()
  share.resize(bytes)
  share
}

// The bytes that data leaves for work, whether or not they're reserved.
pub fn room_for_work() -> Size {
  limit = runtime.read(:memory_limit) else return Size.max_items()
  max(limit / 100 * work_percent - (runtime.read(:memory_long_lived) else 0), 0)
}
