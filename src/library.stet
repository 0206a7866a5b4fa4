// The uploaded tracks, which all connections share.
import shared_state { SharedState, Table, Visitor }
import ./group { Group, Tracks, can_add, has_animal, is_added, is_in_order }
import ./refusal { Refusal }
import ./track { Name, Track }

const max_groups = 1000

pub shared port Library = SharedState<Groups>

pub type Groups { groups: Table<Text, Group> = Table() }

fn Groups.visit_tables(edit self, edit visitor: Visitor) { @groups.visit(edit visitor) }

pub fn new() -> SharedState<Groups> { shared_state.new(Groups {}, Groups.visit_tables) }

pub fn Groups.add(edit self, name: Name, track: Frozen<Track>) {
  // A track is added unless its name is taken or there's no room, and it never replaces another.
  claim succeeds
    == (can_add((old self).tracks_of(name), track)
      and (old @groups.has(name) or old @groups.size() < max_groups))
  claim if succeeds {
    is_added((old self).tracks_of(name), @tracks_of(name), track)
  }

  claim if fails { @tracks_of(name) == (old self).tracks_of(name) }
  claim keeps_others(old self, self, name)

  if @groups.size() >= max_groups and not @groups.has(name) { fail Refusal.too_many_groups }
  @groups.get_or_insert(name, Group.new()).add(track)
}

// A group ends with its last track.
pub fn Groups.remove(edit self, name: Name, animal: Name) {
  claim succeeds == has_animal((old self).tracks_of(name), animal)
  claim @tracks_of(name) == (old self).tracks_of(name).filter(track => track.animal != animal)
  claim if succeeds { @groups.has(name) == (@tracks_of(name).size > 0) }
  claim keeps_others(old self, self, name)

  edit group = @groups.get_to_edit(name) else fail Refusal.no_such_group
  group.remove(animal)
  if group.tracks.is_empty() { @groups.remove(name) }
}

pub fn Groups.names(self) -> List<Text> { @groups.keys().sorted() }

// Returns one animal's track, or the whole group's. Later changes don't affect the result.
pub fn Groups.select(self, name: Name, animal: Name?) -> Tracks {
  claim if succeeds { is_in_order(result) }
  claim if animal is none {
    succeeds == @groups.has(name) and if succeeds { result == @tracks_of(name) }
  }

  claim if animal is some(wanted) {
    succeeds == has_animal(@tracks_of(name), wanted)
      and if succeeds {
        result.size == 1 and result[0].animal == wanted and @tracks_of(name).has(result[0])
      }
  }

  group = @groups.get(name) else fail Refusal.no_such_group
  wanted = animal else return group.tracks
  [group.tracks.first_where(track => track.animal == wanted) else fail Refusal.no_such_animal]
}

spec fn Groups.tracks_of(self, name: Text) -> [Frozen<Track>] {
  group = @groups.get(name) else return []
  group.tracks
}

spec fn keeps_others(before: Groups, after: Groups, changed: Name) -> Bool {
  every other: Text {
    other == changed or after.groups.get(other) == before.groups.get(other)
  }
}
