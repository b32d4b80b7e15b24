import json

test "a saved pose without the switch has it off, and one that's on but apart isn't believed" {
  (apart, together) = (json.encode(upright()), json.encode(switched(upright())))
  off = `,"is_together":false`
  expect apart.contains(off) and json.try_decode<Study>(apart.replace(off, "")) == upright()
  expect json.try_decode<Study>(together) == switched(upright())
  expect json.try_decode<Study>(apart.replace(off, `,"is_together":true`)) is none
}
