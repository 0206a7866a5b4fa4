// A line that's arriving in parts. Holding it and parsing it each need room, and without that it's
// only skimmed, so that it can be refused under its id.
import ./memory { Share }
import ./requests { Request }
import ./skim { Skim }

// The list may be half empty.
const held_bytes_per_byte = 2

// The most that parsing and answering a line takes, as for an `all` of [1,1,…].
const parsed_bytes_per_byte = 14

pub unique type LongLine { bytes: List<u8> = [], skim: Skim? = none, share: Share }

pub fn LongLine.new() -> LongLine { LongLine { share: Share.new() } }

pub fn LongLine.add(edit self, part: [u8]) {
  @skim_unless_room(held_bytes_per_byte * part.size)
  if edit @skim is some(skim) { skim.add(part) } else { @bytes.extend(part) }
  @share.resize(held_bytes_per_byte * @bytes.size)
}

pub fn LongLine.into_request(take self) -> Request {
  @skim_unless_room(parsed_bytes_per_byte * @bytes.size)
  if @skim is some(skim) { requests.unread(skim) } else { requests.parse(@bytes) }
}

fn LongLine.skim_unless_room(edit self, bytes: Size) {
  if @skim is none and not memory.has_room_for_work(bytes) {
    @skim = Skim.of(replace(edit @bytes, []))
  }
}
