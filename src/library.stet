// The uploaded tracks, which all connections share.
import shared_state { SharedState, Table, Visitor }
import ./refusal { Refusal }
import ./track { Name, Track }

const max_groups = 1000
const max_animals_in_group = 1000

pub shared port Library = SharedState<Groups>

// In order of the animals' names.
pub type Tracks = List<Frozen<Track>>

pub type Groups { tracks: Table<Text, Tracks> = Table() }

fn Groups.visit_tables(edit self, edit visitor: Visitor) { @tracks.visit(edit visitor) }

pub fn new() -> SharedState<Groups> { shared_state.new(Groups {}, Groups.visit_tables) }

pub fn Groups.add(edit self, group: Name, track: Frozen<Track>) {
  if @tracks.size() >= max_groups and not @tracks.has(group) { fail Refusal.too_many_groups }
  add_to_group(edit @tracks.get_or_insert(group, []), track)
}

fn add_to_group(edit tracks: Tracks, track: Frozen<Track>) {
  if tracks.any(other => other.animal == track.animal) { fail Refusal.track_exists }
  if tracks.size >= max_animals_in_group { fail Refusal.group_full }
  tracks.insert(tracks.count(other => other.animal < track.animal), track)
}

// A group ends with its last track.
pub fn Groups.remove(edit self, group: Name, animal: Name) {
  edit tracks = @tracks.get_to_edit(group) else fail Refusal.no_such_group
  at = tracks.find_where(track => track.animal == animal) else fail Refusal.no_such_animal
  _ = tracks.remove(at)
  if tracks.is_empty() { @tracks.remove(group) }
}

pub fn Groups.names(self) -> List<Text> { @tracks.keys().sorted() }

// Returns one animal's track, or the whole group's. Later changes don't affect the result.
pub fn Groups.select(self, group: Name, animal: Name?) -> Tracks {
  tracks = @tracks.get(group) else fail Refusal.no_such_group
  name = animal else return tracks
  [tracks.first_where(track => track.animal == name) else fail Refusal.no_such_animal]
}
