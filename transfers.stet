// Finds transfers that take one denomination from where it was counted to where it should be.
// Places are just indexes here.

must not panic

pub data Transfer { from: Size, to: Size, count: Int }

// What the transfers bring to a place, less what they take from it.
pub spec fn gain(transfers: [Transfer], place: Int) -> Int {
  transfers.sum(transfer => {
    arriving = if transfer.to == place { transfer.count } else { 0 }
    leaving = if transfer.from == place { transfer.count } else { 0 }
    arriving - leaving
  })
}

// A transfer is direct if it goes from a place that has too many to one that has too few.
pub spec fn is_direct(transfer: Transfer, changes: [Int]) -> Bool {
  transfer.count > 0
    and transfer.from < changes.size
    and transfer.to < changes.size
    and changes[transfer.from] < 0
    and changes[transfer.to] > 0
}

pub spec fn count_changing(changes: [Int]) -> Int { changes.count(change => change != 0) }

// Returns transfers that make the given change to each place's count.
pub fn find(changes: [Int]) -> List<Transfer> {
  proved require every change in changes { change > Int.min_value() }
  proved require changes.sum() == 0

  claim every place, change in changes { gain(result, place) == change }
  claim every transfer in result { is_direct(transfer, changes) }
  claim result.size == 0 or result.size < count_changing(changes)

  // Each transfer settles one of its places, but one between an exact pair settles both.
  var work = Work { changes, pending: changes, transfers: [] }
  for (from, to) in exact_pairs(changes) { work.send(from, to) }

  var from = 0, to = 0
  while from < changes.size and to < changes.size {
    invariant every place in 0..from { work.pending[place] >= 0 }
    invariant every place in 0..to { work.pending[place] <= 0 }

    work.send(from, to)
    if work.pending[from] >= 0 { from += 1 }
    if work.pending[to] <= 0 { to += 1 }
  }

  prove every change in work.pending { change == 0 }
  work.transfers
}

// Pairs each place that has some to give with one that lacks just that many, where there is one.
fn exact_pairs(changes: [Int]) -> List<(Size, Size)> {
  proved require every change in changes { change > Int.min_value() }
  claim every pair in result { pair.0 < changes.size and pair.1 < changes.size }

  places = List.filled_by(changes.size, place => place)
  givers = places.filter(place => changes[place] < 0).sorted_by(place => -changes[place])
  takers = places.filter(place => changes[place] > 0).sorted_by(place => changes[place])

  var pairs = List<(Size, Size)>(), next = 0
  for giver in givers {
    while next < takers.size and changes[takers[next]] < -changes[giver] { next += 1 }
    if next < takers.size and changes[takers[next]] == -changes[giver] {
      pairs.push((giver, takers[next]))
      next += 1
    }
  }

  pairs
}

// The transfers so far. `pending` is the part of each place's change that they haven't made yet.
type Work { changes: List<Int>, pending: List<Int>, transfers: List<Transfer> }
  claim @pending.size == @changes.size and @pending.sum() == 0
  claim every change in @changes { change > Int.min_value() }
  claim every place, change in @changes { min(change, 0) <= @pending[place] <= max(change, 0) }
  claim every place, change in @changes { gain(@transfers, place) + @pending[place] == change }
  claim every transfer in @transfers { is_direct(transfer, @changes) }
  claim @transfers.size + count_changing(@pending) <= count_changing(@changes)
  claim @transfers.size == 0 or @transfers.size < count_changing(@changes)

// Sends as many as `from` has left to give and `to` has left to take, if that's any.
fn Work.send(edit self, from: Size, to: Size) {
  require from < @pending.size, to < @pending.size

  claim @changes == old @changes
  claim @pending[from] >= 0 or @pending[to] <= 0
  claim every place, before in old @pending { min(before, 0) <= @pending[place] <= max(before, 0) }

  count = min(-@pending[from], @pending[to])
  if count <= 0 { return }

  @pending[from] += count
  @pending[to] -= count
  @transfers.push(Transfer { from, to, count })
}
