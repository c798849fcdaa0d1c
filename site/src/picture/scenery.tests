import test_tabs
import ../land/places { cell_near }
import ../tabs { color, first_spring, look_after, open, pixel_of }
import ../world { World }

fn is_standing(piece: Piece, terrain: Terrain, time: F32) -> Bool {
  piece.quad(terrain, time).across.x > 0
}

// The blossoms on the mountain's face that have no other tree just in front of them.
fn blossoms_in_view(world: World) -> List<Piece> {
  woods = trees.on(world.estate.hillside)
    .filter(tree => world.estate.hillside.owners[cell_near(tree.place)] is none)
  woods
    .filter(tree => tree.kind == :blossom and 9 < tree.place.x < 375 and 60 < tree.place.y < 200)
    .filter(
      tree => not woods.any(
        other => (other.place.x - tree.place.x).abs() < 4 and 0 < other.place.y - tree.place.y < 10
      )
    )
}

test "a tree on a field's ground is felled when the builders reach it, and no other is" {
  estate = World().estate
  var terrain = Terrain(estate), felled = 0
  terrain.set_fields(estate, none)
  for tree in trees.on(estate.hillside) {
    match estate.hillside.owners[cell_near(tree.place)] {
      some(field) => {
        begun = estate.layouts[field].begun
        expect is_standing(tree, terrain, begun - 0.1) and not is_standing(tree, terrain, begun + 4)
        felled += 1
      }
      none => expect is_standing(tree, terrain, 1000)
    }
  }

  expect felled > 20
}

test "blossoms stand pink on the green slope, and the spring is a blue pool" with test_tabs {
  set_time_limit(20m)
  (tab, world) = (open(), World())
  look_after(tab, 0s)
  crowns = blossoms_in_view(world)
    .map(tree => color(tab, pixel_of(world, tree.place, tree.height + tree.size * 0.75)))
  expect crowns.size >= 3 and crowns.all(crown => crown.r > crown.g + 20 and crown.b > 60)

  pool = color(tab, first_spring + vec2(2, 1))
  expect pool.b > pool.r + 50 and pool.g > 150
}
