test file_name {
  "nights-", "kererū"         => "nights-kererū"
  "nights-", "ship rat"       => "nights-ship rat"
  "nights-", "stoat/weasel"   => "nights-stoat%2Fweasel"
  "nights-", "stoat%2Fweasel" => "nights-stoat%252Fweasel"
}

test "a species' name is only cut if its file's name would be too long" {
  (prefix, room) = each(("nights-", 244), ("detections-", 240))
  expect file_name(prefix, "a".repeat(room)) == prefix + "a".repeat(room)
  expect file_name(prefix, "a".repeat(room + 1)).starts_with(prefix + "a".repeat(room - 17) + "+")
}
