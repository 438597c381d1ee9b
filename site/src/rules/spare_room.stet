// What a shelf's spare room is worth, once each of its products has one row. A changeover's search
// asks that of many thousands of shelves, which would take `knapsack` far too long.

// Less profit missed, and then fewer rows added or given up.
pub data Gain { profit: Int = 0, rows: Int = 0 }
pub Gain is Ordered

pub fn Gain.plus(self, other: Gain) -> Gain {
  Gain { profit: @profit + other.profit, rows: @rows + other.rows }
}

pub fn Gain.minus(self, other: Gain) -> Gain { @plus(other.times(-1)) }

pub fn Gain.times(self, factor: Int) -> Gain {
  Gain { profit: @profit * factor, rows: @rows * factor }
}

// A bid for up to `count` more rows, each of which has this width and brings this gain.
pub data Bid { width: Int, gain: Gain, count: Int }

// Whether it gains more for each millimeter, or as much and is narrower.
fn Bid.beats(self, other: Bid) -> Bool {
  (own, others) = (@gain.times(other.width), other.gain.times(@width))
  own > others or (own == others and @width < other.width)
}

// All the bids for one shelf's room, with the best first. Those that are alike are added together.
pub type Bids { ranked: List<Bid> }

pub fn Bids.new() -> Bids { Bids { ranked: [] } }

pub fn Bids.add(edit self, bid: Bid) {
  at = @ranked.partition_point(it => it.beats(bid))
  if at < @ranked.size and not bid.beats(@ranked[at]) {
    @ranked[at].count += bid.count
  } else {
    @ranked.insert(at, bid)
  }
}

// Takes back a bid that was added.
pub fn Bids.withdraw(edit self, bid: Bid) {
  at = @ranked.partition_point(it => it.beats(bid))
  @ranked[at].count -= bid.count
  if @ranked[at].count == 0 { _ = @ranked.remove(at) }
}

// Rows can only fill a multiple of what divides all their widths. Leaving out the rest of the room
// makes for closer bounds.
fn Bids.usable(self, room: Size) -> Int {
  var step = 0
  for bid in @ranked {
    step = step.gcd(bid.width)
    if step == 1 { break }
  }

  if step == 0 { 0 } else { room - room % step }
}

// Some rows, taken together.
data Bundle { width: Int = 0, gain: Gain = Gain {} }

fn Bundle.plus(self, other: Bundle) -> Bundle {
  Bundle { width: @width + other.width, gain: @gain.plus(other.gain) }
}

fn Bid.bundle(self, count: Int) -> Bundle {
  Bundle { width: count * @width, gain: @gain.times(count) }
}

// No less than some of it would gain, if it could be cut to this width.
fn Bundle.part(self, width: Int) -> Gain {
  whole = @gain.times(width)
  Gain { profit: whole.profit.ceil_div(@width), rows: whole.rows.floor_div(@width) }
}

// A quick bound on the best gain: it's what there would be if a row could be cut to fit.
pub fn Bids.most_gain(self, room: Size) -> Gain {
  usable = @usable(room)
  var taken = Bundle {}
  for bid in @ranked {
    all = bid.bundle(bid.count)
    if taken.width + all.width > usable { return taken.gain.plus(all.part(usable - taken.width)) }
    taken = taken.plus(all)
  }

  taken.gain
}

// Takes as much of each bid in turn as there's room for.
fn Bids.greedy(self, room: Int) -> Bundle {
  var taken = Bundle {}
  for bid in @ranked {
    taken = taken.plus(bid.bundle(min(bid.count, (room - taken.width) / bid.width)))
  }

  taken
}

// Splits each bid into 1, 2, 4 and so on, from which any number of its rows can be made up.
fn Bids.lots(self) -> List<Bundle> {
  var lots = List<Bundle>()
  for bid in @ranked {
    var left = bid.count, size = 1
    while left > 0 {
      lots.push(bid.bundle(min(size, left)))
      left -= size
      size *= 2
    }
  }

  lots
}

// The most that any rows which fit can gain. If that isn't enough, it may give up and return less.
pub fn Bids.best_gain(self, room: Size, is_enough: fn(Gain) -> Bool) -> Gain {
  usable = @usable(room)
  var best = @greedy(usable).gain
  if @ranked.sum(it => it.count * it.width) <= usable { return best }

  lots = @lots()
  var totals: List<Bundle> = [Bundle {}]
  for at, lot in lots { totals.push(totals[at].plus(lot)) }

  // These are the choices among the lots so far that might yet beat `best`.
  var hopes: List<Bundle> = [Bundle {}], next = List<Bundle>()
  for at, lot in lots {
    with_and_without(hopes, lot, usable, edit next)
    hopes.clear()
    done = totals[at + 1]
    var end = lots.size
    for choice in next {
      // The lots that follow fit up to `end`, and nothing can beat those and a part of the next.
      reach = usable - choice.width + done.width
      while totals[end].width > reach { end -= 1 }
      filled = choice.gain.plus(totals[end].gain).minus(done.gain)
      if filled > best { best = filled }
      if end == lots.size { continue }
      most = filled.plus(lots[end].part(reach - totals[end].width))
      if most > best and is_enough(most) { hopes.push(choice) }
    }

    if hopes.is_empty() { break }
  }

  best
}

// Lists each choice with the lot and without it. Both lists go from narrow to wide, and leave out
// any choice that gains no more than a narrower one.
fn with_and_without(choices: [Bundle], lot: Bundle, room: Int, edit merged: List<Bundle>) {
  merged.clear()
  var without = 0
  for choice in choices {
    wider = choice.plus(lot)
    if wider.width > room { break }
    while without < choices.size and choices[without].width <= wider.width {
      add_if_better(edit merged, choices[without])
      without += 1
    }

    add_if_better(edit merged, wider)
  }

  for choice in choices[without..] { add_if_better(edit merged, choice) }
}

fn add_if_better(edit choices: List<Bundle>, choice: Bundle) {
  if choices.last() is some(last) {
    if choice.gain <= last.gain { return }
    if choice.width == last.width { _ = choices.pop() }
  }

  choices.push(choice)
}
