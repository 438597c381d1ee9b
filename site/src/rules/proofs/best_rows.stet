// Ties the search's counts and costs to rows and profit.
part of best_rows

// The search's count that stands for this many rows.
spec fn count_for(choice: Choice, slot: Slot, rows: Int, goal: Goal) -> Int {
  claim 0 <= result < choice.costs.size

  min(max(rows - fewest_rows(slot, goal), 0), choice.costs.size - 1)
}

// Whether the search is given just the rows that are allowed, with the true cost of each.
spec fn is_priced(choice: Choice, slot: Slot, goal: Goal, shelf: Shelf, trading: Trading) -> Bool {
  choice.width == slot.product.width.units
    and is_allowed(slot, fewest_rows(slot, goal) + choice.costs.size - 1, goal)
    and every rows in 0..=max_rows {
      cost = choice.costs[count_for(choice, slot, rows, goal)]
      if is_allowed(slot, rows, goal) {
        cost.off_sale == off_sale(slot.product, rows, shelf)
          and cost.missed == missed(slot.product, rows, shelf, trading)
          and cost.from_sets == taken_from_set(slot.product, rows)
      }
    }
}

// Any allowed rows have counts in the search that cost the same, and are no wider.
proof fn counts_match(
  shares: [Share],
  counts: [Size],
  choices: [Choice],
  goal: Goal,
  shelf: Shelf,
  trading: Trading,
) {
  require shares.size == counts.size and knapsack.are_offered(choices, counts)
  require every i, it in shares {
    is_priced(choices[i], it.slot, goal, shelf, trading)
      and is_allowed(it.slot, it.rows, goal)
      and counts[i] == count_for(choices[i], it.slot, it.rows, goal)
  }

  spec total = knapsack.total_cost(choices, counts)
  claim (total.off_sale, total.missed, total.from_sets) == harm(shares, shelf, trading)
  claim knapsack.total_width(choices, counts)
      + shares.sum(it => fewest_rows(it.slot, goal) * it.slot.product.width.units)
    <= width_of(shares)

  if shares.size > 0 {
    last = shares.size - 1
    counts_match(shares[..last], counts[..last], choices, goal, shelf, trading)
  }
}

spec fn counts_for(shares: [Share], choices: [Choice], goal: Goal) -> [Size] {
  require shares.size <= choices.size
  claim result.size == shares.size
  claim every i, it in shares { result[i] == count_for(choices[i], it.slot, it.rows, goal) }

  last = shares.last() else return []
  counts_for(shares[..shares.size - 1], choices, goal)
    + [count_for(choices[shares.size - 1], last.slot, last.rows, goal)]
}

proof fn all_stay_on_sale(shares: [Share], shelf: Shelf) {
  require every it in shares { it.rows >= 1 }
  claim shares.sum(it => off_sale(it.slot.product, it.rows, shelf)) == 0
}
