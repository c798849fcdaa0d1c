import ../land/places { cell_near }
import ../world { World }
import ../worlds { with_rocks }
import ./trees
import ./village

test "on ground of any shape, every tree and house stands on it as it's drawn" (seed: u32) {
  set_time_limit(5m)
  estate = with_rocks(World(), seed).estate
  terrain = Terrain(estate)
  for piece in trees.on(estate.hillside) + village.on(estate) {
    if estate.hillside.owners[cell_near(piece.place)] is not none { continue }
    expect abs(piece.height - lie_at(piece.place, terrain).height) < 1.5
  }
}
