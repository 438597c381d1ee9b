// Everything about the plan that needs the manager's attention, with the most pressing first.
import icons { Icon }
import locale
import ../planner
import ../rules/advice
import ../rules/checks { ProductSet }
import ../rules/layout
import ../rules/shelf { Shelf }
import ../selection
import ./suggestion { Suggestion }
import ./words

type Kind = hazard | misfit | unplaced | separated | sell_out

// Pressing a finding selects the product that it's about.
data Finding { kind: Kind, slot_id: Int, title: Text, detail: Text }

live hazards = planner.displays
  .filter(it => checks.is_hazard(planner.plan, it.slot))
  .map(it => Finding {
    kind: :hazard,
    slot_id: it.slot.id,
    title: "Toddlers can reach {it.slot.product.name}",
    detail: "It’s breakable, and {it.shelf.name} is {words.cm(it.shelf.elevation.units)} up.",
  })

live misfits = planner.displays.filter_map(it => some(Finding {
  kind: :misfit,
  slot_id: it.slot.id,
  title: "{it.slot.product.name} doesn’t fit",
  detail: "It’s {(try it.shelf.misfit(it.slot.product)).label} for {it.shelf.name}.",
}))

live unplaced = planner.plan.slots_on(none).filter(it => it.product.is_required).map(it => Finding {
  kind: :unplaced,
  slot_id: it.id,
  title: "{it.product.name} needs a shelf",
  detail: "It’s required, but is in the stockroom.",
})

live separated = planner.separated_sets.map(set => Finding {
  kind: :separated,
  slot_id: set.stray().id,
  title: "{set.name} is separated",
  detail: whereabouts(set),
})

live sell_outs = layout.sell_outs(planner.displays).map(it => Finding {
  kind: :sell_out,
  slot_id: it.slot.id,
  title: "{it.slot.product.name} won’t last",
  detail: "{words.outlook(it.outlook)}, missing {words.loss(it.loss)} a day.",
})

fn whereabouts(set: ProductSet) -> Text {
  var places = List<Text>()
  for id in Set.of(set.members.map(slot => slot.shelf_id)) {
    places.push(planner.plan.shelf(id)?.name else "the stockroom")
  }

  if places is [only] { return "Another product stands in its midst on {only}." }
  "It’s split between {locale.list(places)}."
}

pub view Findings() {
  live shelves = layout.walking_order(planner.plan)
  live too_full = layout.too_full(planner.plan)
  live flags = @hazards + @misfits + @unplaced + @separated

  <section class="findings" aria-label="Needs attention">
    if @too_full.is_empty() and @flags.is_empty() and @sell_outs.is_empty() { <AllClear/> }
    <ul>
      for shelf in @too_full { <ShelfAdvice shelf={shelf}/> }
      for finding in @flags + @sell_outs key (finding.kind, finding.slot_id) {
        <FindingRow finding={finding}/>
      }
      for shelf in @shelves.filter(it => not @too_full.has(it)) { <ShelfAdvice shelf={shelf}/> }
    </ul>
  </section>
}

view AllClear() {
  <div class="all-clear">
    if planner.displays.is_empty() {
      <p>"Warnings and suggestions will show here once there are products on the shelves."</p>
    } else {
      <Icon name={icons.circle_check}/>
      <h2>"Ready for {planner.day.phrase}"</h2>
      <p>"Everything on the shelves fits, and should last until it’s restocked."</p>
    }
  </div>
}

view ShelfAdvice(shelf: Shelf) {
  live advised = advice.advise(planner.plan, shelf, planner.day)

  match @advised {
    :leave_alone => {}
    :rearrange(shares) => <Suggestion shelf={shelf} shares={shares}/>
    :stuck => <li class="alert danger stuck">
      "{shelf.name} can’t hold even one row of each of its required products. Move one to another shelf."
    </li>
  }
}

table icon(kind: Kind) -> icons.Drawing {
  :hazard    => icons.baby
  :misfit    => icons.ruler
  :unplaced  => icons.pin
  :separated => icons.unlink
  :sell_out  => icons.hourglass
}

view FindingRow(finding: Finding) {
  <li>
    <button
      class="plain finding"
      data-kind={finding.kind}
      on.click={selection.show(finding.slot_id)}
    >
      <Icon name={icon(finding.kind)}/>
      <span><b>{finding.title}</b><small class="muted">{finding.detail}</small></span>
    </button>
  </li>
}
