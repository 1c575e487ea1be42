import json

fn circle_of(offers: [(Int, Int)]) -> Circle? {
  Circle.of(offers.map(((member, item)) => (MemberId(member), ItemId(item))))
}

test "each person gets the next one's item" {
  circle = circle_of([(1, 10), (2, 20), (3, 30)]) else panic("this is a circle")
  expect circle.trades.map(trade => Int(trade.gets)) == [20, 30, 10]
  expect Int(circle.receiver(0)) == 3 and Int(circle.giver(0)) == 2
  expect Int(circle.receiver(2)) == 2 and Int(circle.giver(2)) == 1
}

test "a circle has two to four different people and items" {
  expect circle_of([]) is none and circle_of([(1, 10)]) is none
  expect circle_of([(1, 10), (2, 20)]) is not none
  expect circle_of([(1, 10), (2, 20), (3, 30), (4, 40)]) is not none
  expect circle_of([(1, 10), (2, 20), (3, 30), (4, 40), (5, 50)]) is none
  expect circle_of([(1, 10), (2, 20), (1, 30)]) is none
  expect circle_of([(1, 10), (2, 20), (3, 10)]) is none
}

test "a saved circle that doesn't close can't be read" {
  saved = `{"trades":[{"member":1,"gives":10,"gets":20},{"member":2,"gives":20,"gets":10}]}`
  expect json.try_decode<Circle>(saved) == circle_of([(1, 10), (2, 20)])
  expect json.try_decode<Circle>(saved.replace(`"gets":10`, `"gets":30`)) is none
}
