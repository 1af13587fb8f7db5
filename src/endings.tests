// These read the ending's picture back from a scroll's SVG.
import ./samples { svg }
import ./scroll { expect_side_by_side }
import ./viewing { daubs, scenes }

test "the scroll ends in every cocoon that was spun, or else in three coats" {
  (eggs, cocoons, coats) = each((1, 1, 0), (240, 240, 0), (600, 331, 0), (601, 0, 3), (0, 0, 3))
  picture = svg(eggs)
  expect (picture.count("class='cocoon'"), picture.count("class='coat'")) == (cocoons, coats)
}

test "no cocoon hides another" {
  eggs = each(1, 120, 121, 300)
  cocoons = daubs(svg(eggs)).filter(daub => daub.is_in("cocoon")).map(daub => daub.origin)
  expect cocoons.size == eggs and viewing.are_apart(cocoons, 9.4, 9.4)
}

test "a large harvest is all painted, with no cocoon on another or on the caption" {
  eggs = each(720, 721, 1001, 1800, 1920)
  picture = svg(eggs, "FLLLL")
  cocoons = daubs(picture).filter(daub => daub.is_in("cocoon")).map(daub => daub.origin)
  expect cocoons.size == eggs and viewing.are_apart(cocoons, 9.4, 9.4)
  expect_side_by_side(picture)

  // The caption ends above y = 240, and less than 250 to the right of the first cocoon.
  expect cocoons.all(at => at.y > 260.0 or at.x > cocoons[0].x + 250.0)
}

test "a deposit isn't painted among the cocoons, and changes nothing before the ending" {
  picture = svg(800, deposit: each(304, 400))
  expect (picture.count("class='cocoon'"), picture.count("class='coat'")) == (96, 0)
  expect scenes(picture.cut_text("<g class='ending'>").0)
    == scenes(svg(800).cut_text("<g class='ending'>").0)
  expect_side_by_side(picture)
}
