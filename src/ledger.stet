// The memory that tasks hold for themselves. The runtime's tests of memory count stored tracks,
// handles and other Frozen values, but not this, so memory.stet adds it on.

shared port Shares = Ledger { open, resize, close, total }

default Shares = Ledger {}

type Ledger { sizes: Map<Int, Size> = Map(), sum: Int = 0, next_id: Int = 0 }

fn Ledger.open(edit self) -> Int {
  @next_id += 1
  @next_id
}

fn Ledger.resize(edit self, id: Int, bytes: Size) {
  @sum += bytes - (@sizes.get(id) else 0)
  @sizes[id] = bytes
}

fn Ledger.close(edit self, id: Int) { @sum -= @sizes.swap_remove(id) else 0 }

fn Ledger.total(self) -> Int { @sum }

// Memory that counts as used until this is dropped, however its connection ends.
pub unique type Share { id: Int } cleanup Shares.close(id)

pub fn Share.new() -> Share { Share { id: Shares.open() } }

pub fn Share.resize(self, bytes: Size) { Shares.resize(@id, bytes) }

pub fn total() -> Int { Shares.total() }
