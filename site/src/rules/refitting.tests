import ./product { Product, Sales }
import ./samples { ledge, mug, pen, shop_of, vase }

fn refitted(take plan: Plan) -> List<Int> {
  refit(edit plan, plan.shelves[0], :weekend)
  plan.slots.map(it => it.rows)
}

test "a changeover's rows both give up and add, on a shelf that's too full" {
  expect refitted(shop_of([(ledge, [mug, pen])], rows: [9, 1])) == [3, 2]
}

test "a changeover's rows add no breakable within reach" {
  expect refitted(shop_of([(Shelf { ..ledge, elevation: 110 }, [vase, mug])])) == [1, 2]
}

test "of the rows that earn the same, a changeover takes those that change the fewest" {
  // Three narrow rows that never sell would do, but so would two wide ones that are needed.
  idle = Product { ..mug, width: 4, sales: Sales { ..mug.sales, weekend: 0 } }
  free_map = Product { ..mug, width: 6, profit: 0 }
  expect refitted(shop_of([(ledge, [idle, free_map])], rows: [11, 3])) == [11, 1]
}
