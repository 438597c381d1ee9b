// Chooses a placing for each piece of a changeover. It uses no clock, so the same pieces always get
// the same answer.
import ./placings { Piece, Placing, Score }
import ./spare_room { Bids, Gain }

// Returns the position of each piece's placing. `widths` has each shelf's, in millimeters.
export fn choose(pieces: [Piece], widths: [Int]) -> List<Size> {
  var search = Search(pieces, widths)
  if search.places.score.overhang > 0 { search.make_fit(pieces) }
  search.settle(pieces)
  search.places.chosen
}

// Gives a piece another of its placings.
data Move { piece: Size, placing: Size }

// Where the pieces stand, with one row of each product. That's all that points 1 to 5 go by, and
// it's quick to change.
type Places { chosen: List<Size>, spare_widths: List<Int>, score: Score }

// Counts a placing in, or out again if `times` is -1.
fn Places.count(edit self, placing: Placing, times: Int) {
  @score = @score.plus(placing.score, times: times)
  for load in placing.loads {
    spare = @spare_widths[load.shelf] - times * load.width
    @score.overhang += max(-spare, 0) - max(-@spare_widths[load.shelf], 0)
    @spare_widths[load.shelf] = spare
  }
}

// Returns the move that takes it back.
fn Places.make(edit self, pieces: [Piece], move: Move) -> ignorable Move {
  back = Move { piece: move.piece, placing: @chosen[move.piece] }
  @count(pieces[move.piece].placings[back.placing], -1)
  @count(pieces[move.piece].placings[move.placing], 1)
  @chosen[move.piece] = move.placing
  back
}

fn Places.room_on(self, shelf: Size) -> Size { max(@spare_widths[shelf], 0) }

// The pieces that have a product on each shelf.
fn Places.residents(self, pieces: [Piece]) -> List<List<Size>> {
  var found = @spare_widths.map(_ => List<Size>())
  for at, piece in pieces {
    for shelf in piece.placings[@chosen[at]].shelves { found[shelf].push(at) }
  }

  found
}

// The best two moves that mend a fault, of those in which `first` overfills a shelf and another
// piece makes room there. If two moves mend a fault in any other way, one of them does so alone.
// `least` has the fewest faults that each piece can have.
fn Places.best_pair(edit self, pieces: [Piece], first: Size, least: [Score]) -> [Move; 2]? {
  (start, residents) = (@score.faults(), @residents(pieces))
  var best: [Move; 2]? = none, best_score = start
  for placing, arriving in pieces[first].placings {
    if placing == @chosen[first] { continue }
    opening = Move { piece: first, placing }
    back = @make(pieces, opening)
    for shelf in arriving.shelves {
      if @spare_widths[shelf] >= 0 { continue }
      for second in residents[shelf] {
        if second == first { continue }
        if @best_reply(pieces[second], @chosen[second], least[second], best_score)
            is some((reply, score)) {
          best = [opening, Move { piece: second, placing: reply }]
          best_score = score
        }
      }
    }

    @make(pieces, back)
  }

  best
}

// A piece's best placing and the score with it, if that's less than `limit`.
fn Places.best_reply(
  edit self,
  piece: Piece,
  present: Size,
  least: Score,
  limit: Score,
) -> (Size, Score)? {
  var best: Size? = none, best_score = limit
  @count(piece.placings[present], -1)
  if @score.plus(least) < limit {
    for at, placing in piece.placings {
      @count(placing, 1)
      if @score < best_score { (best, best_score) = (at, @score) }
      @count(placing, -1)
    }
  }

  @count(piece.placings[present], 1)
  (try best, best_score)
}

// Some way to leave no overhang, by moving no more than two pieces. It goes on from those `made`.
fn Places.way_to_fit(edit self, pieces: [Piece], made: [Move] = []) -> List<Move>? {
  shelf = @spare_widths.find_where(spare => spare < 0) else return made
  if made.size == 2 { return none }
  for piece in @residents(pieces)[shelf] {
    width = pieces[piece].placings[@chosen[piece]].loads.sum(it => it.width)
    if made is [first] and (first.piece == piece or width < @score.overhang) { continue }
    for placing in 0..pieces[piece].placings.size {
      if placing == @chosen[piece] { continue }
      move = Move { piece, placing }
      back = @make(pieces, move)
      found = @way_to_fit(pieces, made: made + [move])
      @make(pieces, back)
      if found is not none { return found }
    }
  }

  none
}

// The places, with each shelf's bids for more rows and what the best of those gain.
type Search { places: Places, bids: List<Bids>, gains: List<Gain>, total_gain: Gain }

fn Search.new(pieces: [Piece], widths: [Int]) -> Search {
  var search = Search {
    places: Places { chosen: List.filled(pieces.size, 0), spare_widths: widths, score: Score {} },
    bids: widths.map(_ => Bids()),
    gains: widths.map(_ => Gain {}),
    total_gain: Gain {},
  }

  for piece in pieces { search.put_down(piece.placings[0]) }
  search.reprice(List.filled_by(widths.size, shelf => shelf))
  search
}

fn Search.score(self) -> Score { @score_with(@total_gain) }

fn Search.score_with(self, gain: Gain) -> Score {
  @places.score.plus(Score { money: gain.profit, rows_changed: gain.rows }, times: -1)
}

// This and `pick_up` leave the gains as they were, until `reprice`.
fn Search.put_down(edit self, placing: Placing) {
  @places.count(placing, 1)
  for load in placing.loads {
    for bid in load.bids { @bids[load.shelf].add(bid) }
  }
}

fn Search.pick_up(edit self, placing: Placing) {
  @places.count(placing, -1)
  for load in placing.loads {
    for bid in load.bids { @bids[load.shelf].withdraw(bid) }
  }
}

fn Search.reprice(edit self, shelves: [Size]) {
  for shelf in shelves {
    gain = @bids[shelf].best_gain(@places.room_on(shelf), _ => true)
    @total_gain = @total_gain.minus(@gains[shelf]).plus(gain)
    @gains[shelf] = gain
  }
}

// What the score would be if these shelves were repriced, so long as that's less than `limit`.
fn Search.score_under(self, limit: Score, shelves: [Size]) -> Score? {
  // Each gain starts as a quick bound, on which most placings are turned down.
  bounds = shelves.map(it => @bids[it].most_gain(@places.room_on(it)))
  var total = @total_gain
  for i, shelf in shelves { total = total.minus(@gains[shelf]).plus(bounds[i]) }
  for i, shelf in shelves {
    if @score_with(total) >= limit { return none }
    (rest, room) = (total.minus(bounds[i]), @places.room_on(shelf))
    total = rest.plus(@bids[shelf].best_gain(room, gain => @score_with(rest.plus(gain)) < limit))
  }

  if @score_with(total) < limit { @score_with(total) } else { none }
}

fn Search.make(edit self, pieces: [Piece], moves: [Move]) {
  for move in moves {
    options = pieces[move.piece].placings
    (from, to) = (options[@places.chosen[move.piece]], options[move.placing])
    @pick_up(from)
    @put_down(to)
    @places.chosen[move.piece] = move.placing
    @reprice(from.shelves + to.shelves)
  }
}

// Gets rid of what overhang it can, before anything from the stockroom takes up the room. It looks
// for a way in two moves first, since any other move might spoil that.
fn Search.make_fit(edit self, pieces: [Piece]) {
  if @places.way_to_fit(pieces) is some(moves) {
    @make(pieces, moves)
  } else {
    @settle(pieces[..pieces.partition_point(it => not it.placings[0].shelves.is_empty())])
  }
}

// Goes on until no one move is better, and no two mend a fault.
fn Search.settle(edit self, pieces: [Piece]) {
  loop {
    while @move_singly(pieces) {}
    if not @move_in_pairs(pieces) { return }
  }
}

// Gives each piece in turn its best placing. Returns whether any moved.
fn Search.move_singly(edit self, pieces: [Piece]) -> Bool {
  before = @score()
  for at, piece in pieces { @places.chosen[at] = @place_best(piece, @places.chosen[at]) }
  @score() < before
}

// Returns the placing that the piece is given, which is its present one unless another is better.
fn Search.place_best(edit self, piece: Piece, present: Size) -> Size {
  var best = present, best_score = @score()
  @pick_up(piece.placings[present])
  @reprice(piece.placings[present].shelves)
  for at, placing in piece.placings {
    if at == present { continue }
    @put_down(placing)
    if @score_under(best_score, placing.shelves) is some(score) { (best, best_score) = (at, score) }
    @pick_up(placing)
  }

  @put_down(piece.placings[best])
  @reprice(piece.placings[best].shelves)
  best
}

// Gives each piece in turn its best pair of moves. Returns whether any moved.
fn Search.move_in_pairs(edit self, pieces: [Piece]) -> Bool {
  before = @score()
  least = pieces.map(piece => {
    piece.placings.map(it => it.score.faults()).min() else panic("it can stay as it is")
  })

  for first in 0..pieces.size {
    if @places.best_pair(pieces, first, least) is some(pair) { @make(pieces, pair) }
  }

  @score() < before
}
