// Says whose turn it is to borrow: the member that has borrowed least for its weight.
//
// This is start-time fair queueing. Lending a line at a time wastes nothing on grants that are too
// small for a line. What each member has borrowed carries over from one interval to the next, so
// the weights hold in the long run even if an interval has only one line's worth to lend.
import ./config { Weight }

// A member's debt is the bytes that it has borrowed, over its weight, in units this much smaller
// than a byte. That's above the largest Weight, so every byte counts.
const debt_per_byte = 1 << 32

data Turn { debt: i128, member: Size }

pub type Turns {
  debts: List<i128> = [],  // by member
  // The debt of the member that borrowed last. Nobody joins with less, or a member that has been
  // quiet for a day could shut the others out until it had caught up.
  least_debt: i128 = 0,
  waiting: Heap<Turn> = Heap(),
}

pub fn Turns.new() -> Turns { Turns {} }

fn goes_before(a: Turn, b: Turn) -> Bool { (a.debt, a.member) < (b.debt, b.member) }

pub fn Turns.join(edit self, member: Size) {
  @debts.grow_to(member + 1, 0)
  @debts[member] = max(@debts[member], @least_debt)
  @waiting.push(Turn { debt: @debts[member], member }, goes_before)
}

// Takes the next member out of the queue. It only gets another turn if it's then charged.
pub fn Turns.next(edit self) -> Size? { @waiting.pop(goes_before)?.member }

pub fn Turns.charge(edit self, member: Size, bytes: Size, weight: Weight) {
  if bytes > 0 { @least_debt = @debts[member] }
  @debts[member] += i128(bytes) * debt_per_byte / weight
  @join(member)
}

pub fn Turns.dismiss_all(edit self) { @waiting.clear() }
