test "it finds the id and the call among any other members, however the line is cut" (
  id: Int,
  is_upload: Bool,
  other: json.Sample,
  cut: u8,
) {
  call = if is_upload { "upload" } else { "circle" }
  members = [" \"id\" : {id}\t", "\"call\":\"{call}\"", "\"of\":{json.encode(other.tree())}"]
  first = each(0..3)
  line = "\{{(members[first..] + members[..first]).join(",")}}"
  var skim = Skim.new()
  for part in line.bytes.chunks(Int(cut) + 1) { skim.add(part) }
  expect skim.id == id and skim.is_upload == is_upload
}

test "only the outermost object's own members count" {
  line = each(
    `{"of":{"x":0,"id":1,"call":"upload","y":0}}`,
    `{"of":[{"id":1},{"call":"upload"}]}`,
    `{"of":"\",\"id\":1,\"call\":\"upload\","}`,
    `{"i d":1,"call":"up load"}`,
    `{"id":"1","call":["upload"]}`,
  )
  expect Skim.of(line).id is none and not Skim.of(line).is_upload
}

test "long members, long spacing and a byte-order mark don't hide them" {
  (zeros, spaces) = ("0".repeat(1000), " ".repeat(1000))
  line = "\{\"call\":{spaces}\"upload\",\"fps\":1.{zeros},\"id\":{spaces}7{spaces}}"
  skim = Skim.of(concat([[0xef, 0xbb, 0xbf], line]))
  expect skim.id == 7 and skim.is_upload
}
