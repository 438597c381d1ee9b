fn choice(width: Size, costs: [Int]) -> Choice {
  Choice { width, costs: costs.map(missed => Cost { missed }) }
}

test "two narrow rows go if they cost less than one wide one, and stay if they don't" {
  expect cheapest([choice(20, [7, 0]), choice(10, [6, 3, 0])], 20) == [1, 0]
  expect cheapest([choice(20, [5, 0]), choice(10, [6, 1, 0])], 20) == [0, 2]
}

test "the first part of a cost outweighs the others" {
  precious = Choice { width: 10, costs: [Cost { off_sale: 1 }, Cost {}] }
  expect cheapest([choice(10, [999, 0]), precious], 19) == [0, 1]
}

expect cheapest([], 10) == []
expect cheapest([choice(10, [5, 0])], 0) == [0]
