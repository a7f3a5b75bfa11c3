// Works out how many empty intervals are saved as each interval is decided. A late line may open
// an interval that was saved while it was empty, and later saving makes up for that.
import ./history { Ledger, latest_of }
import ./numbering { IntervalNumber }
import ./units { Count }

pub type Gaps {
  first: IntervalNumber = 0,  // the first interval that was decided, once there has been one
  pub readonly latest: IntervalNumber? = none,  // the latest that has been decided
  counted: Int = 0,  // those from `first` on that were decided, plus those saved
  pub readonly ledger: ProofOnly<Ledger> = proof_only(Ledger {}),
}
  claim @counted == @ledger.counted()
  claim if @latest is some(latest) {
    @ledger.decided.first() == @first and latest == latest_of(@ledger.decided)
  } else {
    @ledger == Ledger {}
  }

pub fn Gaps.new() -> Gaps { Gaps {} }

// Returns how many empty intervals to save before this one. It isn't new if it was decided before.
pub fn Gaps.decide(edit self, number: IntervalNumber, is_new: Bool, may_save: Bool) -> Count {
  // Saving never takes the count of decided and saved intervals beyond the span's length.
  claim Ledger { ..@ledger, saved: old @ledger.saved }.may_save(result)
  claim @ledger.saved == old @ledger.saved + result
  claim @ledger.decided == old @ledger.decided + [number]
    or (not is_new and @ledger.decided == old @ledger.decided)

  // Only those between this one and the latest before it can be saved.
  claim @latest == max(old @latest else number, number)
  claim result
    <= if may_save and old @latest is some(latest) { max(number - latest - 1, 0) } else { 0 }

  if @latest is none { @first = number }
  latest = @latest else number - 1
  if is_new or number > latest {
    @ledger = proof_only(Ledger { ..@ledger, decided: @ledger.decided + [number] })
    if number >= @first { @counted += 1 }
  }

  @latest = max(latest, number)
  if number <= latest or not may_save { return 0 }

  room = number - @first + 1 - @counted
  idle = room.clamp(0, number - latest - 1)
  @counted += idle
  @ledger = proof_only(Ledger { ..@ledger, saved: @ledger.saved + idle })
  idle
}
