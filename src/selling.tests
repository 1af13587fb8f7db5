test "older worms fetch more, and the price is rounded down" {
  (scene, cocoons) = each((1, 11), (2, 14), (3, 19), (4, 29))
  expect deal(Sale { scene, count: 59 }, scene, 100) == Deal { worms: 59, cocoons }
  expect deal(Sale { scene, count: 60 }, scene, 100) == Deal { worms: 60, cocoons: cocoons + 1 }
}

test "only living worms are sold, and only in the sale's own scene" {
  sale = Sale { scene: 2, count: 9999 }
  expect deal(sale, 2, 40) == Deal { worms: 40, cocoons: 10 }
  expect deal(sale, 2, 0) == Deal {}
  expect deal(sale, each(0, 1, 3, 4), 40) == Deal {}
}

test "a sale is a stage from 2 to 5, and a count of any size" {
  expect parse("2:1") == Sale { scene: 1, count: 1 }
  expect parse("5:{"9".repeat(40)}") == Sale { scene: 4, count: Int.max_value() }
}

test "a sale is refused if its stage or its count is missing, out of range or not plain digits" {
  expect parse("{each("", "0", "1", "6", "+3", " 3", "99999999999999999999")}:5") is none
  expect parse("3{each("", ":", ":0", ":-1", ":+1", ":1.5", ":1,000", ": 1", ":1:1", ":x")}")
    is none
}
