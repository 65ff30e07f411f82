// Steady noise isn't kept, even if its frames resemble each other or the absorb time is long.
import ./scenes { Scene }

test "a lasting rise in narrow filters is absorbed in time" {
  var scene = Scene.filtered(3000, seed: each(1..=4))
  db = each(6.0, 20.0)
  for band in 0..26 { scene.raise(band, 1100, 3000, db) }
  expect scene.activity().all(((_, offset)) => offset < 2100)
}
