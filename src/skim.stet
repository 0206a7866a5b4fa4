// Picks a request's id and call out of its line, a part at a time, without holding the line or
// checking the rest of it.
import json { Json }

// An id or a call is shorter than this, even if it's all written in escapes.
const max_member_size = 100

type Place = outside_text | in_text | after_backslash

pub type Skim {
  pub readonly id: Int? = none,
  pub readonly is_upload: Bool = false,
  depth: Int = 0,
  place: Place = :outside_text,
  member: List<u8> = [],  // the start of the outermost object's current member, without spacing
}

data Member is Json { id: Int?, call: Text? }

pub fn Skim.new() -> Skim { Skim {} }

pub fn Skim.of(line: [u8]) -> Skim {
  var skim = Skim.new()
  skim.add(line)
  skim
}

pub fn Skim.add(edit self, bytes: [u8]) {
  for byte in bytes {
    if @place == :outside_text {
      if byte.is_space() { continue }
      if @depth == 1 and byte is ',' | '}' { @end_member() } else { @keep(byte) }
      if byte is '{' | '[' { @depth += 1 }
      if byte is '}' | ']' { @depth -= 1 }
    } else {
      @keep(byte)
    }

    @place = place_after(@place, byte)
  }
}

table place_after(place: Place, byte: u8) -> Place {
  :outside_text    | '"'  => :in_text
  :outside_text    | _    => :outside_text
  :in_text         | '"'  => :outside_text
  :in_text         | '\\' => :after_backslash
  :in_text         | _    => :in_text
  :after_backslash | _    => :in_text
}

fn Skim.keep(edit self, byte: u8) {
  if @depth >= 1 and @member.size < max_member_size { @member.push(byte) }
}

// A member that was cut short isn't JSON, unless it's a number that's too long for an id.
fn Skim.end_member(edit self) {
  text = concat(["\{", replace(edit @member, []), "}"])
  member = json.decode<Member>(text) catch _ { return }
  @id = @id else member.id
  if member.call == "upload" { @is_upload = true }
}
