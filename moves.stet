// The instructions that the cash office follows.

must not panic

import ./cash { Denomination, max_tills }
import ./transfers

// A till is given by its index in what the caller passed, which starts at 0.
pub type Place = till(Size) | safe | deposit

// Take `count` pieces of the denomination out of one place, and put them in another.
pub data Move { from: Place, to: Place, denomination: Denomination, count: Int }

// How many pieces of one denomination each place has to gain. It's negative for one that gives.
pub data Changes { tills: List<Int>, safe: Int, deposit: Int }

pub spec fn Changes.at(self, place: Place) -> Int {
  match place {
    :till(index) => if index < @tills.size { @tills[index] } else { 0 }
    :safe => @safe
    :deposit => @deposit
  }
}

pub spec fn Changes.count_changing(self) -> Int {
  @tills.count(change => change != 0)
    + (if @safe != 0 { 1 } else { 0 })
    + (if @deposit != 0 { 1 } else { 0 })
}

// What the moves bring to a place, less what they take from it.
pub spec fn gain(moves: [Move], place: Place) -> Int {
  moves.sum(move => {
    arriving = if move.to == place { move.count } else { 0 }
    leaving = if move.from == place { move.count } else { 0 }
    arriving - leaving
  })
}

pub spec fn Changes.can_be_made(self) -> Bool {
  @safe > Int.min_value()
    and @deposit > Int.min_value()
    and (every change in @tills { change > Int.min_value() })
    and @tills.sum() + @safe + @deposit == 0
}

pub spec fn Changes.are_made_by(self, moves: [Move]) -> Bool {
  (every place: Place { gain(moves, place) == @at(place) })
    and (every move in moves { move.count > 0 and @at(move.from) < 0 and @at(move.to) > 0 })
    and (moves.size == 0 or moves.size < @count_changing())
}

// Returns the changes once `count` pieces that were for the deposit are for the safe instead.
pub fn Changes.holding_back(self, count: Int) -> Changes {
  proved require 0 <= count <= @deposit, @safe + count <= Int.max_value()

  Changes { tills: @tills, safe: @safe + count, deposit: @deposit - count }
}

// Returns moves that make the changes.
pub fn Changes.moves(self, denomination: Denomination) -> List<Move> {
  require @tills.size <= max_tills
  proved require @can_be_made()

  claim @are_made_by(result)
  claim every move in result { move.denomination == denomination }

  till_count = @tills.size
  changes = @tills + [@safe, @deposit]
  found = transfers.find(changes)
  moves = found.map(transfer => Move {
    from: place_at(transfer.from, till_count),
    to: place_at(transfer.to, till_count),
    denomination,
    count: transfer.count,
  })

  prove every place: Place { gain(moves, place) == @at(place) } by {
    prove gain(moves, place) == transfers.gain(found, index_of(place, till_count))
  }

  moves
}

// The places are numbered with the tills first, and then the safe and the deposit.
fn place_at(index: Size, till_count: Size) -> Place {
  if index < till_count { :till(index) } else if index == till_count { :safe } else { :deposit }
}

// The reverse of place_at. A till that doesn't exist gets a number that no place has.
spec fn index_of(place: Place, till_count: Int) -> Int {
  match place {
    :till(index) => if index < till_count { index } else { -1 }
    :safe => till_count
    :deposit => till_count + 1
  }
}

pub spec fn is_same_trip(a: Move, b: Move) -> Bool { a.from == b.from and a.to == b.to }

// Once the list goes on to another trip, it never returns to an earlier one.
pub spec fn are_listed_by_trip(moves: [Move]) -> Bool {
  every last in 0..moves.size {
    every first in 0..last {
      not is_same_trip(moves[first], moves[last])
        or every between in first..last { is_same_trip(moves[between], moves[last]) }
    }
  }
}

// Puts all the moves from one place to another together, so that they're made in one trip. The way
// back is a separate trip.
pub fn in_working_order(take moves: List<Move>) -> List<Move> {
  claim is_permutation(result, old moves)
  claim are_listed_by_trip(result)

  moves.sort_by(move => (move.from.rank(), move.to.rank()))
  moves
}

fn Place.rank(self) -> (Int, Int) {
  match self {
    :till(index) => (0, index)
    :safe => (1, 0)
    :deposit => (2, 0)
  }
}
