// Whether there's room for more data. The runtime's own test counts stored tracks and handles, but
// not what a connection holds for itself. So unfinished uploads keep their sizes in a ledger.
import server/config

shared port Shares = Ledger { open, resize, close, total }

default Shares = Ledger {}

type Ledger { sizes: Map<Int, Size> = Map(), next_id: Int = 0 }

fn Ledger.open(edit self) -> Int {
  @next_id += 1
  @next_id
}

fn Ledger.resize(edit self, id: Int, bytes: Size) { @sizes[id] = bytes }

fn Ledger.close(edit self, id: Int) { @sizes.swap_remove(id) }

fn Ledger.total(self) -> Int { @sizes.values().sum() }

// Memory that counts as used until this is dropped, however its connection ends.
pub unique type Share { id: Int } cleanup Shares.close(id)

pub fn Share.new() -> Share { Share { id: Shares.open() } }

pub fn Share.resize(self, bytes: Size) { Shares.resize(@id, bytes) }

// Returns true if that many more bytes fit.
pub fn has_room(bytes: Int = 0) -> Bool { config.has_memory_for_growth(Shares.total() + bytes) }
