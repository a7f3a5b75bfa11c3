// The lines that have been read and not yet written. They're held until their interval ends, since
// an error at its end can take the place of a debug line at its start.
import ./budget { Budget, charged_service }
import ./config { Config }
import ./history { Totals }
import ./interval { Interval, Place }
import ./line_queue { Span }
import ./log_line { Header, Level }
import ./notice { Notice, due_notices, notices_for, number_for, text_of, wording_of }
import ./numbering { IntervalNumber }
import ./reminders { Reminders }
import ./spool { Fate, NoticeText, Spool, SpooledLine, first_is_waiting }
import ./units { Count }

pub type Pending {
  pub readonly budget: Budget,
  pub readonly reminders: Reminders,
  pub readonly intervals: Map<IntervalNumber, Interval> = Map(),  // the open ones that have lines
  pub readonly spool: Spool = Spool(),
  pub readonly lines_read: Int = 0,
  pub readonly last_timestamp: Moment? = none,
  pub readonly totals: ProofOnly<Totals> = proof_only(Totals {}),
}
  claim @budget.is_empty() and @spool.is_up_to_date()
  claim every _, interval in @intervals { interval.has_only_services(@budget.config) }
  // Each interval holds the lines that are waiting for it, once each, and no others.
  claim every number: IntervalNumber {
    every span: Span {
      @times_held(number, span) == Int(@spool.is_waiting(span, number))
    }
  }
  // No more bytes have passed than the intervals so far have allowed.
  claim @spool.passed_bytes() + @budget.saved()
    <= @budget.allowance * (@totals.ended + @totals.idle + @totals.silent)
  claim @spool.passed_bytes() <= (@budget.allowance + @budget.config.burst) * @totals.ended

spec fn Pending.times_held(self, number: IntervalNumber, span: Span) -> Int {
  if @intervals.get(number) is some(interval) { interval.held.count_of(span) } else { 0 }
}

pub spec fn Pending.interval(self, number: IntervalNumber) -> Interval {
  @intervals.get(number) else Interval()
}

// Says whether `decided` is a decision on just the lines that were counted in the interval.
spec fn is_decision_on(decided: Budget, interval: Interval) -> Bool {
  decided.has_its_due() and every name: List<u8> {
    every level: Level {
      decided.counted(name, level) == interval.counted(name, level)
    }
  }
}

// Says whether `decided` held just the interval's lines, and those have passed if it marks them and
// are lost if it doesn't. No other line's fate has changed, and no line's text.
spec fn has_fates_from(
  spool: Spool,
  before: Spool,
  number: IntervalNumber,
  decided: Budget,
) -> Bool {
  spool.lines.size >= before.lines.size
    and (every span: Span {
      decided.times_held(span) == Int(before.is_waiting(span, number))
        and if before.is_waiting(span, number) {
          spool.lines[span.position].fate
            == if decided.times_marked(span) > 0 { Fate.passed } else { Fate.lost }
        }
    })
    and every position, line in before.lines {
      spool.lines[position].text == line.text
        and (line.fate == :waiting(number) or spool.lines[position].fate == line.fate)
    }
}

// Says whether just the other intervals' lines are still waiting, and no notice has moved.
spec fn has_only_new_fates(spool: Spool, before: Spool, number: IntervalNumber) -> Bool {
  spool.lines.size == before.lines.size
    and (every position, line in before.lines { spool.lines[position].notices == line.notices })
    and every other: IntervalNumber {
      every span: Span {
        spool.is_waiting(span, other) == (other != number and before.is_waiting(span, other))
      }
    }
}

// Says whether these notices have been added at this place, and no others anywhere.
spec fn has_notices(spool: Spool, before: Spool, place: Place, due: [u8]) -> Bool {
  spool.lines.size == before.lines.size
    and (due.is_empty() or 0 < place.held <= spool.lines.size)
    and every position, line in before.lines {
      if position + 1 == place.held and not due.is_empty() {
        spool.lines[position].has_added(line, place.line_number, due)
      } else {
        spool.lines[position].notices == line.notices
      }
    }
}

// Says whether these notices have been added after all the lines, and nothing else has changed.
spec fn ends_with_notices(spool: Spool, before: Spool, lines_read: Int, due: [u8]) -> Bool {
  if due.is_empty() { return spool.lines == before.lines }
  spool.lines.last() is some(last)
    and spool.lines == before.lines + [last]
    and last.has_added(SpooledLine { text: [], fate: :lost }, lines_read, due)
    and last.text.is_empty()
    and last.fate is :lost
}

// Says whether `written` is what the reminders let out of the notices that arose in the interval,
// and is in that interval's place.
spec fn Pending.has_reported(
  self,
  before: Pending,
  number: IntervalNumber,
  arisen: [Notice],
  written: [Notice],
) -> Bool {
  is_right = if before.last_timestamp is none {
    written == arisen and identical(@reminders, before.reminders)
  } else {
    @reminders.accounts_for(before.reminders, arisen, written)
      and @reminders.keeps_pauses(before.reminders, number, arisen, written)
  }

  is_right
    and if before.intervals.get(number)?.last_place is some(place) {
      has_notices(@spool, before.spool, place, wording_of(written, place.timestamp))
    } else {
      ends_with_notices(
        @spool,
        before.spool,
        before.lines_read,
        wording_of(written, before.last_timestamp),
      )
    }
}

pub spec fn Pending.is_all_written(self) -> Bool {
  claim if @intervals.is_empty() { result } by {
    if @spool.start < @spool.end { first_is_waiting(@spool) }
  }

  @spool.start == @spool.lines.size
}

pub fn Pending.new(config: Config) -> Pending {
  claim result.budget.config == config and result.totals == Totals {}
  claim result.intervals.is_empty() and result.reminders.is_empty()

  Pending { budget: Budget(config), reminders: Reminders(config) }
}

// Counts the line in the interval with this number, and keeps its text if it may pass. It's late if
// it should be reported as stamped in another.
pub fn Pending.add(edit self, number: IntervalNumber, header: Header, line: [u8], is_late: Bool) {
  spec service = charged_service(header.service, (old @budget).config)
  claim @interval(number)
    .has_one_more((old self).interval(number), service, header.level, line.size)
  claim every other: IntervalNumber {
    other == number or identical(@intervals.get(other), (old @intervals).get(other))
  }

  claim @spool.lines == old @spool.lines
    or @spool.lines == old @spool.lines + [SpooledLine { text: line, fate: :waiting(number) }]
  claim @spool.output == old @spool.output and identical(@reminders, old @reminders)

  claim every name: List<u8> {
    (@interval(number).late.get(name) else 0)
      == ((old self).interval(number).late.get(name) else 0) + Int(is_late and name == service)
  }

  // The interval's notices now belong just after this line.
  claim @lines_read == old @lines_read + 1
  claim @last_timestamp == (header.timestamp else old @last_timestamp)
  claim @interval(number).last_place
    == Place { line_number: @lines_read, held: @spool.end, timestamp: @last_timestamp }

  @lines_read += 1
  @last_timestamp = header.timestamp else @last_timestamp
  place = Place { line_number: @lines_read, held: @spool.end, timestamp: @last_timestamp }
  edit interval = @intervals.get_or_insert_by(number, () => Interval())
  if is_late { interval.count_late(@budget, header.service) }
  if interval.add(@budget, header, line.size, place) { @spool.hold(line, number) }
}

// Saves the shares of empty intervals that come before all the open ones.
pub fn Pending.save_silence(edit self, intervals: Count) {
  claim @totals == Totals { ..old @totals, silent: old @totals.silent + intervals }

  @budget.save_idle(intervals)
  @totals = proof_only(Totals { ..@totals, silent: @totals.silent + intervals })
}

// Decides an interval's lines, gives the held ones their fates, and returns the notices that arise.
fn decide_lines(
  edit budget: Budget,
  edit spool: Spool,
  number: ProofOnly<IntervalNumber>,
  take interval: Interval,
  idle_before: Count,
) -> List<Notice> {
  proved require budget.is_empty() and interval.has_only_services(budget.config)
  proved require every span: Span {
    interval.held.count_of(span) == Int(spool.is_waiting(span, number))
  }

  claim any decided: Budget {
    is_decision_on(decided, old interval)
      and has_fates_from(spool, old spool, number, decided)
      and result == due_notices(decided, (old interval).late)
  }

  claim has_only_new_fates(spool, old spool, number)
  claim if (old interval).held.is_empty() { spool.lines == old spool.lines }

  // Only savings are left in the budget, and no more has passed than it could pay for.
  claim budget.is_empty() and budget.config == old budget.config
  claim spool.passed_bytes() + budget.saved()
    <= (old spool).passed_bytes() + (old budget).saved() + budget.allowance * (1 + idle_before)
  claim spool.passed_bytes() <= (old spool).passed_bytes() + budget.allowance + budget.config.burst

  (held, late) = interval.load_into(edit budget)
  spec loaded = budget
  if idle_before > 0 { budget.save_idle(idle_before) }
  prove budget.received() == budget.saved()
  budget.decide()
  prove budget.has_same_input(loaded)
  prove is_decision_on(budget, old interval)

  give_fates(edit spool, number, held, budget)
  notices = notices_for(budget, late)
  budget.clear()
  notices
}

// Marks each of an interval's held lines as passed or lost.
fn give_fates(edit spool: Spool, number: ProofOnly<IntervalNumber>, held: [Span], decided: Budget) {
  proved require every span: Span {
    held.count_of(span) == Int(spool.is_waiting(span, number))
      and decided.times_held(span) == held.count_of(span)
  }

  claim has_fates_from(spool, old spool, number, decided)
  claim has_only_new_fates(spool, old spool, number)
  claim if held.is_empty() { spool.lines == old spool.lines }
  claim spool.passed_bytes() <= (old spool).passed_bytes() + decided.passed_bytes()

  passed = decided.passed_spans()
  prove every span: Span { passed.has(span) == (decided.times_marked(span) > 0) }
  spool.decide(number, held, passed)
}

// Returns the notices to write now. Until there's a timestamp, every interval is number 0, so a
// pause would never end, and none is started.
fn notices_to_write(
  edit reminders: Reminders,
  number: IntervalNumber,
  take arisen: List<Notice>,
  last_timestamp: Moment?,
) -> List<Notice> {
  if last_timestamp is none { arisen } else { reminders.sift(number, arisen) }
}

// Puts any notices just after the place of their interval's last line.
fn put_notices_at(edit spool: Spool, notices: [Notice], place: Place) {
  claim has_notices(spool, old spool, place, wording_of(notices, place.timestamp))
  claim spool.passed_bytes() == (old spool).passed_bytes()

  if notices.is_empty() { return }
  text = text_of(notices, place.timestamp)
  spool.add_notices(place.held - 1, NoticeText { line_number: place.line_number, text })
}

// Puts any notices after all the lines that have been read.
fn put_notices_last(edit spool: Spool, notices: [Notice], lines_read: Int, timestamp: Moment?) {
  claim ends_with_notices(spool, old spool, lines_read, wording_of(notices, timestamp))
  claim spool.passed_bytes() == (old spool).passed_bytes()

  if notices.is_empty() { return }
  spool.add_last(NoticeText { line_number: lines_read, text: text_of(notices, timestamp) })
}

// Decides an interval, and writes all that was only waiting for that.
pub fn Pending.end(edit self, number: IntervalNumber, idle_before: Count) {
  spec ended = (old self).interval(number)
  claim any decided: Budget {
    is_decision_on(decided, ended)
      and has_fates_from(@spool, old @spool, number, decided)
      and any written: List<Notice> {
        @has_reported(old self, number, due_notices(decided, ended.late), written)
      }
  }

  claim not @intervals.has(number) and every other: IntervalNumber {
    other == number or identical(@intervals.get(other), (old @intervals).get(other))
  }

  claim @totals == (old @totals).with_ended(1, idle_before)
  claim (old @spool.output).is_prefix_of(@spool.output)

  last_place = copy @intervals.get(number)?.last_place
  interval = @intervals.swap_remove(number) else Interval()
  arisen = decide_lines(edit @budget, edit @spool, proof_only(number), interval, idle_before)
  notices = notices_to_write(edit @reminders, number, arisen, @last_timestamp)
  if last_place is some(place) {
    put_notices_at(edit @spool, notices, place)
  } else {
    // An interval that the timer opened may have no lines, and still end a pause.
    put_notices_last(edit @spool, notices, @lines_read, @last_timestamp)
  }

  prove every other: IntervalNumber {
    every span: Span {
      @spool.is_waiting(span, other) == (other != number and (old @spool).is_waiting(span, other))
    }
  }

  @spool.write_decided()
  @totals = proof_only(@totals.with_ended(1, idle_before))
}

// Every lost line has to be reported, so this is called when the input ends, even during a pause.
pub fn Pending.report_held_back(edit self) {
  claim @reminders.is_empty() and (old @spool.output).is_prefix_of(@spool.output)
  claim @spool.passed_bytes() == (old @spool).passed_bytes()
  claim any written: List<Notice> {
    @reminders.accounts_for(old @reminders, [], written)
      and ends_with_notices(@spool, old @spool, @lines_read, wording_of(written, @last_timestamp))
      and every service: List<u8> {
        number_for(written, service) == Int((old @reminders).holds(service))
      }
  }

  put_notices_last(edit @spool, @reminders.take_all(), @lines_read, @last_timestamp)
  @spool.write_decided()
}

pub fn Pending.take_output(edit self) -> List<u8> {
  claim result == old @spool.output and @spool.output.is_empty()

  @spool.take_output()
}
