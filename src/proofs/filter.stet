// Why sorting the marked spans puts their lines back in the order in which they came in.
part of filter

spec fn starts_before(a: Span, b: Span) -> Bool { a.position < b.position }

proof fn held_once(spans: [Span], span: Span) {
  require spans.strictly_sorted(starts_before)
  claim spans.count_of(span) <= 1

  if spans.size > 0 { held_once(spans[..spans.size - 1], span) }
}

proof fn twice_counts_two(spans: [Span], first: Int, second: Int) {
  require 0 <= first < second < spans.size
  claim if spans[first] == spans[second] { spans.count_of(spans[first]) >= 2 }
}

proof fn sorted_choice_keeps_order(chosen: [Span], all: [Span]) {
  require all.strictly_sorted(starts_before), chosen.sorted(starts_before)
  require every span: Span { chosen.count_of(span) <= all.count_of(span) }
  claim chosen == all.filter(span => chosen.count_of(span) > 0)

  prove every span in chosen { all.has(span) } by { prove chosen.count_of(span) > 0 }
  prove every second in 0..chosen.size {
    every first in 0..second { starts_before(chosen[first], chosen[second]) }
  } by {
    held_once(all, chosen[first])
    twice_counts_two(chosen, first, second)
    prove all.has(chosen[first]) and all.has(chosen[second])
  }

  same_members_sorted(chosen, all.filter(span => chosen.count_of(span) > 0), starts_before)
}

proof fn spans_give_marked_text(filter: Filter, decided: Budget, spans: [Span]) {
  require decided.has_same_input(filter.budget)
  require every span: Span { spans.count_of(span) == decided.times_marked(span) }
  require spans.sorted((a, b) => a.position < b.position)
  claim spans.flat_map(span => text_at(filter.held_text, span))
    == marked_text(filter.held_lines, decided)

  held = filter.held_lines.map(line => line.span)
  marked = filter.held_lines.filter(line => decided.times_marked(line.span) > 0)
  prove every span: Span { held.count_of(span) == decided.times_held(span) }
  sorted_choice_keeps_order(spans, held)
  prove spans == marked.map(line => line.span)
  flat_map_same(spans, span => text_at(filter.held_text, span), marked, line => line.text)
}
