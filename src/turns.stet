// Says whose turn it is to borrow: the member that has borrowed least for its weight.
//
// This is start-time fair queueing. Lending a line at a time wastes nothing on grants that are too
// small for a line. What each member has borrowed carries over from one interval to the next, so
// the weights hold in the long run even if an interval has only one line's worth to lend.
import ./config { Weight }

// A member's debt is the bytes that it has borrowed, over its weight, in units this much smaller
// than a byte. That's above the largest Weight, so every byte counts.
const debt_per_byte = 1 << 32

data Turn { debt: i128, member: Size }

pub type Turns {
  debts: List<i128> = [],  // by member
  // The debt of the member that borrowed last. Nobody joins with less, or a member that has been
  // quiet for a day could shut the others out until it had caught up.
  least_debt: i128 = 0,
  waiting: Heap<Turn> = Heap(),
}
  claim is_heap(@waiting.items(), goes_before)
  claim every turn in @waiting.items() {
    @debts.get(turn.member) == turn.debt
      and turn.debt >= @least_debt
      and @waiting.items().count_of(turn) == 1
  }

pub spec fn Turns.debt(self, member: Int) -> Int { @debts.get(member) else 0 }

pub spec fn Turns.is_waiting(self, member: Int) -> Bool {
  @waiting.items().any(turn => turn.member == member)
}

pub spec fn Turns.is_idle(self) -> Bool { @waiting.size == 0 }

// Says whether the member has left the queue, and nobody in it has borrowed less for their weight.
pub spec fn Turns.has_the_turn(self, member: Size) -> Bool {
  not @is_waiting(member) and @debt(member) >= @least_debt and every other: Size {
    if @is_waiting(other) { @debt(member) <= @debt(other) }
  }
}

// Says whether the member, and no other, has been charged for these bytes over this weight, when
// nobody who's still waiting had a smaller debt.
pub spec fn Turns.has_charged(
  self,
  before: Turns,
  member: Int,
  bytes: Int,
  weight: Weight,
) -> Bool {
  every other: Size {
    @debt(other) - before.debt(other) == (if other == member { (bytes << 32) / weight } else { 0 })
      and if @is_waiting(other) { before.debt(member) <= before.debt(other) }
  }
}

pub fn Turns.new() -> Turns { Turns {} }

fn goes_before(a: Turn, b: Turn) -> Bool { (a.debt, a.member) < (b.debt, b.member) }

pub fn Turns.join(edit self, member: Size) {
  proved require not @is_waiting(member)
  claim every other: Size {
    @is_waiting(other) == (other == member or (old self).is_waiting(other))
  }

  claim every other: Size {
    before = (old self).debt(other)
    @debt(other) == if other == member { max(before, @least_debt) } else { before }
  }

  @debts.grow_to(member + 1, 0)
  @debts[member] = max(@debts[member], @least_debt)
  @waiting.push(Turn { debt: @debts[member], member }, goes_before)
}

// Takes the next member out of the queue. It only gets another turn if it's then charged.
pub fn Turns.next(edit self) -> Size? {
  claim if result is some(member) {
    (old self).is_waiting(member) and @has_the_turn(member)
  } else {
    @is_idle()
  }

  claim every other: Size {
    @is_waiting(other) == (result != other and (old self).is_waiting(other))
  }

  @waiting.pop(goes_before)?.member
}

pub fn Turns.charge(edit self, member: Size, bytes: Size, weight: Weight) {
  proved require @has_the_turn(member)
  claim @has_charged(old self, member, bytes, weight)
  claim every other: Size {
    @is_waiting(other) == (other == member or (old self).is_waiting(other))
  }

  if bytes > 0 { @least_debt = @debts[member] }
  @debts[member] += i128(bytes) * debt_per_byte / weight
  @join(member)
}

pub fn Turns.dismiss_all(edit self) { @waiting.clear() }
