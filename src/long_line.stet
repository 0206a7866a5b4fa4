// A line that's arriving in parts. Holding it and parsing it each need room, and without that it's
// only skimmed, so that it can be refused under its id.
import ./ledger { Share }
import ./memory { held_bytes_per_line_byte, parsed_bytes_per_line_byte }
import ./requests { Request }
import ./skim { Skim }

pub unique type LongLine { bytes: List<u8> = [], skim: Skim? = none, share: Share }

pub fn LongLine.new() -> LongLine { LongLine { share: Share.new() } }

pub fn LongLine.add(edit self, part: [u8]) {
  @skim_unless_room(held_bytes_per_line_byte * part.size)
  if edit @skim is some(skim) { skim.add(part) } else { @bytes.extend(part) }
  @share.resize(held_bytes_per_line_byte * @bytes.size)
}

pub fn LongLine.into_request(take self) -> Request {
  @skim_unless_room(parsed_bytes_per_line_byte * @bytes.size)
  if @skim is some(skim) { requests.unread(skim) } else { requests.parse(@bytes) }
}

fn LongLine.skim_unless_room(edit self, bytes: Size) {
  if @skim is none and not memory.fits_as_work(bytes) { @skim = Skim.of(replace(edit @bytes, [])) }
}
