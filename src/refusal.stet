// Every error that a client can get. It's sent the case's name and its message, unless the parser
// has a message that says where the line is wrong.

// Why a request wasn't carried out. The connection carries on.
pub table Refusal       | message: Str {
  invalid               | "a field is missing, unknown or out of range"
  no_such_group         | "there is no group of that name"
  no_such_animal        | "the group has no track for that animal"
  no_such_handle        | "this connection has no such handle"
  no_such_measurement   | "no running measurement has that id"
  track_exists          | "the group already has a track for that animal"
  out_of_order          | "that piece doesn't continue this connection's upload"
  too_many_frames       | "the frames go past frame_count"
  not_a_zone            | "only a circle, a rectangle or a polygon has a wall"
  backward_window       | "the window ends before it starts"
  too_complex           | "the condition has too many parts"
  too_many_handles      | "this connection has no room for another handle"
  too_many_measurements | "this connection has too many measurements in progress"
  too_many_groups       | "the server has no room for another group"
  group_full            | "the group has no room for another animal"
  canceled              | "the measurement was canceled"
  stopped               | "the measurement failed, and the server's log says why"
  out_of_memory         | "the server is short of memory"
}

// Why the server closes a connection.
pub table Goodbye | message: Str {
  not_a_request   | "a line must be a JSON object with a whole number as its id"
  id_in_use       | "a running measurement has that id"
  line_too_long   | "a line may have 1048576 bytes"
  server_full     | "the server has no room for this connection"
  shutting_down   | "the server is shutting down"
}
