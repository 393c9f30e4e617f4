import ./samples { pole_between }

test "the plain glides slide a frame east and south, and turn it about its own middle" {
  (east, south) = (vector(1.0, 0.0, 0.0), vector(0.0, 0.0, 1.0))
  rig = Rig([pole_between(east, east * 2.0), pole_between(east * 4.0 + up, east * 5.0 + up)], [])
  [first, second, third] = plain_glides.map(glide => gliding(rig, glide)) else panic("three")
  expect first == List.filled(2, EndVectors { foot: east, head: east })
  expect second == List.filled(2, EndVectors { foot: south, head: south })
  expect third[0] == EndVectors { foot: south * 2.0, head: south }
  expect third[1] == EndVectors { foot: -south, head: south * -2.0 }
}
