// Shares out a width among things that can each have some number of rows, at the least cost.
// Taking the cheapest row each time wouldn't do, since two narrow rows can cost less than a wide
// one.

// Costs are compared by their first fields, and then by the next if those tie. So it's worst to
// take a product off sale, next worst to miss profit, and then to take off one of a set. Last comes
// the upheaval of the rows that change.
pub data Cost { off_sale: Int = 0, missed: Int = 0, from_sets: Int = 0, upheaval: Int = 0 }

pub Cost is Ordered

fn Cost.plus(self, other: Cost) -> Cost {
  Cost {
    off_sale: @off_sale + other.off_sale,
    missed: @missed + other.missed,
    from_sets: @from_sets + other.from_sets,
    upheaval: @upheaval + other.upheaval,
  }
}

// A sum of costs in a claim, where a number has no limit.
pub spec data Total { off_sale: Int = 0, missed: Int = 0, from_sets: Int = 0, upheaval: Int = 0 }

pub Total is Ordered

spec fn Total.plus(self, cost: Cost) -> Total {
  Total {
    off_sale: @off_sale + cost.off_sale,
    missed: @missed + cost.missed,
    from_sets: @from_sets + cost.from_sets,
    upheaval: @upheaval + cost.upheaval,
  }
}

spec fn Cost.total(self) -> Total { Total {}.plus(self) }

// `costs[n]` is the cost of having n rows, each of this width.
pub data Choice { width: Size, costs: List<Cost> } where costs.size > 0

// Whether `counts` gives a possible number of rows to each of the first few choices.
pub spec fn are_offered(choices: [Choice], counts: [Size]) -> Bool {
  counts.size <= choices.size and every i, count in counts { count < choices[i].costs.size }
}

pub spec fn total_width(choices: [Choice], counts: [Size]) -> Int {
  require counts.size <= choices.size
  claim result >= 0

  if counts.is_empty() { return 0 }
  last = counts.size - 1
  total_width(choices, counts[..last]) + counts[last] * choices[last].width
}

pub spec fn total_cost(choices: [Choice], counts: [Size]) -> Total {
  require are_offered(choices, counts)

  if counts.is_empty() { return Total {} }
  last = counts.size - 1
  total_cost(choices, counts[..last]).plus(choices[last].costs[counts[last]])
}

spec fn is_answer(choices: [Choice], counts: [Size], room: Size) -> Bool {
  counts.size == choices.size
    and are_offered(choices, counts)
    and total_width(choices, counts) <= room
}

// Returns the number of rows for each choice.
export fn cheapest(choices: [Choice], room: Size) -> List<Size> {
  claim is_answer(choices, result, room)

  // Nothing else that fits costs less.
  claim every other: List<Size> {
    if is_answer(choices, other, room) { total_cost(choices, result) <= total_cost(choices, other) }
  }

  best = fill_table(choices, room)
  prove every other: List<Size> {
    if is_answer(choices, other, room) {
      best[choices.size][room].cost.total() <= total_cost(choices, other)
    }
  } by {
    nothing_costs_less(choices, best, other, room)
  }

  read_back(choices, best, choices.size, room)
}

// The least that the first few choices can cost in some width, and the last one's rows if they do.
data Best { cost: Cost = Cost {}, count: Size = 0 }

spec fn fits(choice: Choice, count: Int, room: Int) -> Bool {
  0 <= count < choice.costs.size and count * choice.width <= room
}

// What it costs to give `count` rows to a choice, and the rest of `room` to those before it.
spec fn cost_with(choice: Choice, earlier: [Best], room: Int, count: Int) -> Total {
  require room < earlier.size and fits(choice, count, room)

  earlier[room - count * choice.width].cost.total().plus(choice.costs[count])
}

// Whether `best` is the best of the counts that are below `limit`.
spec fn is_best(best: Best, choice: Choice, earlier: [Best], room: Int, limit: Int) -> Bool {
  require room < earlier.size

  fits(choice, best.count, room)
    and best.cost.total() == cost_with(choice, earlier, room, best.count)
    and every count in 0..limit {
      if fits(choice, count, room) { best.cost.total() <= cost_with(choice, earlier, room, count) }
    }
}

fn best_for(choice: Choice, earlier: [Best], room: Size) -> Best {
  require room < earlier.size
  claim is_best(result, choice, earlier, room, choice.costs.size)

  var best = Best { cost: earlier[room].cost.plus(choice.costs[0]) }
  for count in 1..choice.costs.size {
    // No count that has been tried so far costs less than `best`.
    invariant is_best(best, choice, earlier, room, count)

    if count * choice.width > room { break }
    cost = earlier[room - count * choice.width].cost.plus(choice.costs[count])
    if cost < best.cost { best = Best { cost, count } }
  }

  best
}

// `best[n][width]` is for the first n choices in that width.
spec fn is_table(choices: [Choice], best: [List<Best>], room: Int) -> Bool {
  1 <= best.size <= choices.size + 1
    and (every line in best { room < line.size })
    and (every width in 0..=room { best[0][width].cost == Cost {} })
    and every n in 1..best.size {
      every width in 0..=room {
        is_best(best[n][width], choices[n - 1], best[n - 1], width, choices[n - 1].costs.size)
      }
    }
}

fn fill_table(choices: [Choice], room: Size) -> List<List<Best>> {
  claim result.size == choices.size + 1 and is_table(choices, result, room)

  var best: List<List<Best>> = [List.filled(room + 1, Best {})]
  for n, choice in choices {
    invariant best.size == n + 1 and is_table(choices, best, room)

    line = List.filled_by(room + 1, width => best_for(choice, best[n], width))
    best.push(line)
  }

  best
}

// The counts that give the first `n` choices their cost in the table.
fn read_back(choices: [Choice], best: [List<Best>], n: Size, room: Size) -> List<Size> {
  proved require is_table(choices, best, room) and n < best.size
  claim result.size == n and are_offered(choices, result)
  claim total_width(choices, result) <= room
  claim total_cost(choices, result) == best[n][room].cost.total()

  if n == 0 { return [] }
  count = best[n][room].count
  var counts = read_back(choices, best, n - 1, room - count * choices[n - 1].width)
  counts.push(count)
  counts
}

proof fn nothing_costs_less(choices: [Choice], best: [List<Best>], counts: [Size], room: Int) {
  require is_table(choices, best, room) and counts.size < best.size
  require are_offered(choices, counts) and total_width(choices, counts) <= room
  claim best[counts.size][room].cost.total() <= total_cost(choices, counts)

  if counts.size > 0 {
    last = counts.size - 1
    nothing_costs_less(choices, best, counts[..last], room - counts[last] * choices[last].width)
  }
}
