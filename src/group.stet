// The tracks of one group of animals.
import ./refusal { Refusal }
import ./track { Name, Track }

const max_animals = 1000

pub type Tracks = List<Frozen<Track>>

pub type Group { pub readonly tracks: Tracks = [] }
  claim is_in_order(@tracks)

pub fn Group.new() -> Group { Group {} }

pub fn Group.add(edit self, track: Frozen<Track>) {
  claim succeeds == can_add(old @tracks, track)
  claim if succeeds { is_added(old @tracks, @tracks, track) } else { @tracks == old @tracks }

  if @tracks.any(other => other.animal == track.animal) { fail Refusal.track_exists }
  if @tracks.size >= max_animals { fail Refusal.group_full }
  at = @tracks.find_where(other => track.animal < other.animal) else @tracks.size
  @tracks.insert(at, track)
}

pub fn Group.remove(edit self, animal: Name) {
  claim succeeds == has_animal(old @tracks, animal)
  claim @tracks == (old @tracks).filter(track => track.animal != animal)

  at = @tracks.find_where(track => track.animal == animal) else fail Refusal.no_such_animal
  _ = @tracks.remove(at)
}

// Each animal is there once, in order of name.
pub spec fn is_in_order(tracks: [Frozen<Track>]) -> Bool {
  every later in 0..tracks.size {
    every earlier in 0..later { tracks[earlier].animal < tracks[later].animal }
  }
}

pub spec fn has_animal(tracks: [Frozen<Track>], animal: Name) -> Bool {
  any track in tracks { track.animal == animal }
}

pub spec fn can_add(tracks: [Frozen<Track>], track: Frozen<Track>) -> Bool {
  not has_animal(tracks, track.animal) and tracks.size < max_animals
}

// `after` is all of `before`, and `track` as well.
pub spec fn is_added(
  before: [Frozen<Track>],
  after: [Frozen<Track>],
  track: Frozen<Track>,
) -> Bool {
  any at in 0..after.size { after[at] == track and after.without(at) == before }
}
