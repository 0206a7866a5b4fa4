// Why a request wasn't carried out. A client gets the case's name and its message.
pub table Refusal       | message: Str {
  no_such_group         | "there is no group of that name"
  no_such_animal        | "the group has no track for that animal"
  no_such_handle        | "this connection has no such handle"
  no_such_measurement   | "no running measurement has that id"
  track_exists          | "the group already has a track for that animal"
  out_of_order          | "that piece doesn't continue this connection's upload"
  too_many_frames       | "the frames go past frame_count"
  not_a_zone            | "only a circle, a rectangle or a polygon has a wall"
  backward_window       | "the window ends before it starts"
  too_complex           | "the condition has too many parts"
  too_many_handles      | "this connection has no room for another handle"
  too_many_measurements | "this connection has too many measurements in progress"
  too_many_groups       | "the server has no room for another group"
  group_full            | "the group has no room for another animal"
  canceled              | "the measurement was canceled"
  stopped               | "the measurement failed, and the server's log says why"
  out_of_memory         | "the server is short of memory"
}
