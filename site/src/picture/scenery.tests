import test_tabs
import ../land/places { cell_near }
import ../tabs { color, look_after, open, pixel_of, pixel_on }
import ../world { World }

// The pieces of one kind on the mountain's face that have nothing standing just in front of them.
fn in_plain_view(pieces: [Piece], kind: Kind) -> List<Piece> {
  pieces.filter(piece => {
    is_on_face = 9 < piece.place.x < 375 and 60 < piece.place.y < 200
    piece.kind == kind and piece.until == 1e9 and is_on_face and not pieces.any(other => {
      (other.place.x - piece.place.x).abs() < 4 and 0 < other.place.y - piece.place.y < 10
    })
  })
}

test "a tree on a field's ground is felled when the builders reach it, and no other is" {
  estate = World().estate
  trees = on(estate).filter(piece => piece.kind is :broadleaf | :blossom | :fir)
  expect trees.count(tree => tree.until < 1e9) > 20
  for tree in trees {
    match estate.hillside.owners[cell_near(tree.place)] {
      some(field) =>
        expect estate.layouts[field].begun <= tree.until < estate.layouts[field].begun + 4
      none => expect tree.until == 1e9
    }
  }
}

test "blossoms stand pink on the green slope, and the spring is a blue pool" with test_tabs {
  set_time_limit(10m)
  (tab, world) = (open(), World())
  look_after(tab, 0s)
  crowns = in_plain_view(on(world.estate), :blossom)
    .map(tree => color(tab, pixel_of(world, tree.place, tree.height + tree.size * 0.75)))
  expect crowns.size >= 3 and crowns.all(crown => crown.r > crown.g + 20 and crown.b > 60)

  spring = world.estate.hillside.springs[0]
  pool = color(tab, pixel_on(world, spring) + vec2(2, -3))
  expect pool.b > pool.r + 50 and pool.g > 150
}
