import ./helpers { bridge, run }
import ./lookout

test "the swell leaves the bridge for eight seconds, and then cracks every floe of it" {
  var pack = bridge()
  for k in 0..80 { step(edit pack, F32(k) / 10, 0.1) }
  expect pack.floes.size == 8
  for k in 80..100 { step(edit pack, F32(k) / 10, 0.1) }
  run(edit pack, 3)
  expect pack.floes.size >= 16 and lookout.survey(pack, 30).route is none
}
