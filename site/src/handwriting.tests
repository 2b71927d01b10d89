import random
import ./point { Bounds }

test "the hand knows every letter of every name" {
  for part in name_heads + name_tails {
    for letter in part.lower_ascii().bytes { expect letter_shape(letter).size >= 7 }
  }
}

test "a name is written from west to east, with no jump of the pen" (seed: u32) {
  var rng = random.new(seed)
  name = river_name(edit rng)
  path = written(name, edit rng)
  expect path[path.size - 1].x - path[0].x > 7.0 * F64(name.size)
  for i in 1..path.size { expect path[i - 1].distance(path[i]) < 3.0 }
}

test "tall letters rise above the small ones, and tails hang below them" {
  var rng = random.new(1)
  (small, tall, tailed) =
    (written("une", edit rng), written("ule", edit rng), written("uye", edit rng))
  expect Bounds.around(tall).top < Bounds.around(small).top - 8.0
  expect Bounds.around(tailed).bottom > Bounds.around(small).bottom + 8.0
}
