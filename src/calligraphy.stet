// The scroll's few Chinese characters. They're brushed, so that a viewer needs no font for them.
import markup
import ./brush { Spot, line, placed }
import ./tree { Point, scene_count }

pub type Character = one | two | three | four | five | mulberry | silk | coat | pawn

pub const numerals: [Character; scene_count] = [:one, :two, :three, :four, :five]

// `corner` is the top left of the square that the character fills.
pub fn write(character: Character, corner: Point, size: F64) -> Html {
  placed(corner, strokes(character).map(spots => line(spots, 7.0)), size / 100.0)
}

// The strokes in the order that they're written, in a square that's 100 wide.
fn strokes(character: Character) -> List<List<Spot>> {
  match character {
    :one => [[(8, 54), (50, 49), (92, 51)]]
    :two => [[(26, 32), (50, 29), (74, 28)], [(8, 74), (50, 69), (92, 71)]]
    :three => [[(24, 22), (76, 18)], [(30, 51), (70, 48)], [(8, 83), (50, 78), (92, 80)]]
    :four => [
      [(13, 27), (17, 55), (21, 82)],
      [(16, 30), (55, 26), (86, 25)],
      [(87, 25), (84, 55), (78, 84)],
      [(42, 30), (40, 50), (28, 64)],
      [(59, 28), (58, 52), (63, 58), (76, 57)],
      [(22, 77), (80, 74)],
    ]
    :five => [
      [(24, 20), (78, 16)],
      [(48, 20), (42, 52), (34, 82)],
      [(22, 50), (70, 45)],
      [(70, 45), (68, 64), (64, 82)],
      [(6, 86), (50, 82), (94, 84)],
    ]
    :mulberry => [
      [(33, 7), (66, 4)],
      [(66, 4), (54, 19), (30, 29)],
      [(39, 13), (55, 20), (70, 29)],
      [(15, 36), (44, 33)],
      [(44, 33), (32, 48), (9, 58)],
      [(19, 41), (32, 47), (44, 55)],
      [(55, 34), (83, 31)],
      [(83, 31), (72, 46), (52, 55)],
      [(57, 39), (73, 48), (93, 55)],
      [(8, 69), (50, 65), (93, 66)],
      [(49, 55), (50, 80), (49, 104)],
      [(47, 68), (32, 85), (7, 96)],
      [(53, 68), (71, 85), (96, 94)],
    ]
    :silk => silk_radical(0.0) + silk_radical(48.0)
    :coat => [
      [(44, 4), (55, 16)],
      [(12, 30), (50, 26), (88, 25)],
      [(50, 28), (33, 53), (6, 72)],
      [(35, 52), (35, 75), (33, 95)],
      [(33, 95), (54, 82)],
      [(80, 41), (61, 57)],
      [(47, 42), (68, 71), (96, 89)],
    ]
    :pawn => [
      [(22, 24), (25, 68)],
      [(23, 25), (79, 22)],
      [(79, 22), (76, 68)],
      [(41, 5), (42, 68)],
      [(59, 3), (59, 68)],
      [(25, 46), (76, 44)],
      [(4, 71), (50, 68), (96, 69)],
      [(38, 78), (16, 96)],
      [(62, 77), (84, 95)],
    ]
  }
}

// Silk is this twisted thread, written twice.
fn silk_radical(left: F64) -> List<List<Spot>> {
  thread: List<List<Spot>> = [
    [(28, 6), (10, 31)],
    [(10, 31), (27, 34)],
    [(41, 19), (9, 57)],
    [(9, 57), (43, 52)],
    [(39, 43), (47, 59)],
    [(27, 57), (27, 97)],
    [(15, 69), (6, 87)],
    [(37, 68), (46, 84)],
  ]
  thread.map(spots => spots.map(((x, y)) => (left + x, y)))
}
