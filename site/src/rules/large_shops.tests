// Shops of 300 products on 30 shelves. The last three kinds go to the limits, with shelves of up to
// ten meters and products that could use 99 rows.
import random
import ./plan { Plan }
import ./product { Money, Product, Sales, Tenths }
import ./samples { mug }
import ./shelf { Shelf }

pub type Kind = roomy | crowded | all_new | in_sets | too_full | one_heap | vast | alike

pub fn large_shop(kind: Kind, seed: Int = 1) -> Plan {
  var rng = random.new(seed), plan = Plan()
  is_vast = kind is :vast | :alike | :one_heap
  if is_vast { plan.shop.restocking = :weekly }
  (narrowest, widest) = match kind {
    :roomy | :all_new | :in_sets => (1400, 2400)
    :crowded | :too_full => (1000, 1250)
    else => (9000, 10_000)
  }

  for at in 0..30 {
    plan.add_shelf(Shelf {
      name: "Shelf {at}",
      fixture: "Bay {at / 5}",
      width: Tenths.units(rng.between(narrowest, widest)),
      depth: if kind == :alike { 30 } else { Tenths.units(rng.between(250, 400)) },
      headroom: Tenths.units(rng.between(220, 400)),
      elevation: Tenths.units(2000 - 350 * (at % 5)),
    })
  }

  for number in 0..300 {
    id = plan.add_product(large_shops_product(kind, number, edit rng))
    if kind == :all_new or (kind != :too_full and number % 5 == 0) { continue }
    plan.move(id, if kind == :one_heap { 1 } else { 1 + rng.below(30) })
    plan.set_rows(id, rng.between(1, 3))
  }

  plan
}

fn large_shops_product(kind: Kind, number: Int, edit rng: random.Rng) -> Product {
  is_tiny = kind is :vast | :alike | :one_heap
  width = if is_tiny { rng.between(10, 60) } else { rng.between(40, 190) }
  weekend = Tenths.units(if is_tiny { rng.between(500, 5000) } else { rng.between(5, 300) })
  is_in_a_set = kind == :in_sets or number % 10 < 2
  Product {
    name: "Ware {number}",
    width: Tenths.units(width),
    height: Tenths.units(rng.between(50, 260)),
    depth: if kind == :alike { 10 } else { Tenths.units(rng.between(20, 200)) },
    // Rows are hardest to choose among when they all earn the same for their width.
    profit: Money.units(if kind == :alike { 10 * width } else { rng.between(50, 1500) }),
    sales: Sales { ..mug.sales, weekend },
    is_stackable: kind != :alike and rng.chance(0.3),
    is_breakable: rng.chance(0.15),
    is_required: rng.chance(0.1),
    set_name: if is_in_a_set { "Set {number / 3}" } else { "" },
  }
}
