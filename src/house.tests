import ./samples { standard_season }
import ./selling { Sale }
import ./viewing

// The trays in the house, and how many of them have worms.
fn trays(eggs: season.Eggs, scene: Scene, sale: Sale? = none) -> (Int, Int) {
  painting = Html.join(paint(standard_season(eggs, sale), scene))
  (painting.text().count("class='tray'"), painting.text().count("class='worms'"))
}

test "the trays multiply from stage to stage, until the house is full" {
  expect [0, 1, 2, 3, 4].map(scene => trays(300, scene).0) == [1, 2, 4, 10, 33]
}

test "by the last scene, a hundred worms are stacked to the rafters" {
  expect tray_place(tray_count(100, 4) - 2, 4) == (0, shelves - 1)
}

test "the trays of starved worms are empty" {
  expect trays(300, 4) == (33, 33)
  expect trays(600, 4) == (33, 19)
  expect trays(Int.max_value(), 4) == (33, 0)
  expect trays(0, 4) == (0, 0)
}

test "the trays of sold worms are empty, from the sale on" {
  half = Sale { scene: 2, count: 150 }
  expect [1, 2, 3, 4].map(scene => trays(300, scene, half)) == [(2, 2), (4, 2), (10, 5), (33, 17)]
}

test "each tray has a place of its own, and from 91 eggs up the last scene's reach the rafters" {
  (eggs, scene) = (each(1, 90, 91, 600, 100_000), each(0..5))
  painting = Html.join(paint(standard_season(eggs), scene))
  rims = viewing.daubs(painting.text()).filter(daub => daub.is_in("tray") and daub.fill == straw)
  places = rims.map(rim => rim.origin)
  expect viewing.are_apart(places, 50.0, 10.0)
  expect places.all(at => 45.0 < at.x < 237.0 and rafters < at.y < floor)
  if scene == 4 {
    expect places.any(at => at.y < rafters + 10.0) == (eggs > 90)
  }
}
