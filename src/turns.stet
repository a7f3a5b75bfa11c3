// Says whose turn it is to borrow: the member that has borrowed least for its weight.
//
// This is start-time fair queueing. Lending a line at a time wastes nothing on grants that are too
// small for a line. What each member has borrowed carries over from one interval to the next, so
// the weights hold in the long run even if an interval has only one line's worth to lend.
import ./units { Weight }

// A member's debt is the bytes that it has borrowed, over its weight, in units this much smaller
// than a byte. That's above the largest Weight, so every byte counts.
const debt_per_byte = 1 << 32

data Turn { debt: i128, member: Size }

pub type Turns {
  debts: List<i128> = [],  // by member
  // The debt that the last loan was added to. No loan is added to less, or a member that has been
  // quiet for a day could shut the others out until it had caught up. It keeps its lower debt until
  // it gets a loan, so that it stays ahead of them if its line doesn't fit.
  least_debt: i128 = 0,
  waiting: Heap<Turn> = Heap(),
}
  claim is_heap(@waiting.items(), goes_before)
  claim every turn in @waiting.items() {
    @debts.get(turn.member) == turn.debt and @waiting.items().count_of(turn) == 1
  }

pub spec fn Turns.debt(self, member: Int) -> Int { @debts.get(member) else 0 }

pub spec fn Turns.is_waiting(self, member: Int) -> Bool {
  @waiting.items().any(turn => turn.member == member)
}

pub spec fn Turns.is_idle(self) -> Bool { @waiting.size == 0 }

// Says whether the member has left the queue, and nobody in it has borrowed less for their weight.
pub spec fn Turns.has_the_turn(self, member: Size) -> Bool {
  not @is_waiting(member) and every other: Size {
    if @is_waiting(other) { @debt(member) <= @debt(other) }
  }
}

// Says whether the member, and no other, has been charged for these bytes over this weight, when
// nobody who's still waiting had a smaller debt.
pub spec fn Turns.has_charged(
  self,
  before: Turns,
  member: Int,
  bytes: Int,
  weight: Weight,
) -> Bool {
  start: Int = max(before.debt(member), Int(before.least_debt))
  charged = start + (bytes << 32) / weight
  @least_debt == (if bytes > 0 { start } else { before.least_debt }) and every other: Size {
    @debt(other) == (if other == member and bytes > 0 { charged } else { before.debt(other) })
      and if @is_waiting(other) { before.debt(member) <= before.debt(other) }
  }
}

pub fn Turns.new() -> Turns { Turns {} }

fn goes_before(a: Turn, b: Turn) -> Bool { (a.debt, a.member) < (b.debt, b.member) }

pub fn Turns.join(edit self, member: Size) {
  proved require not @is_waiting(member)
  claim every other: Size {
    @is_waiting(other) == (other == member or (old self).is_waiting(other))
  }

  claim every other: Size { @debt(other) == (old self).debt(other) }

  @debts.grow_to(member + 1, 0)
  @waiting.push(Turn { debt: @debts[member], member }, goes_before)
}

// Takes the next member out of the queue. It only gets another turn if it's then charged.
pub fn Turns.next(edit self) -> Size? {
  claim if result is some(member) {
    (old self).is_waiting(member) and @has_the_turn(member)
  } else {
    @is_idle()
  }

  claim every other: Size {
    @is_waiting(other) == (result != other and (old self).is_waiting(other))
  }

  @waiting.pop(goes_before)?.member
}

pub fn Turns.charge(edit self, member: Size, bytes: Size, weight: Weight) {
  proved require @has_the_turn(member)
  claim @has_charged(old self, member, bytes, weight)
  claim every other: Size {
    @is_waiting(other) == (other == member or (old self).is_waiting(other))
  }

  if bytes > 0 {
    @least_debt = max(@least_debt, @debts[member])
    @debts[member] = @least_debt + i128(bytes) * debt_per_byte / weight
  }

  @join(member)
}

pub fn Turns.dismiss_all(edit self) { @waiting.clear() }
