// Why the schedule text reads back.
part of notice

spec fn named(date: time.Date) -> Named {
  Named { year: date.year, month: date.month, day: date.day }
}

spec fn Run.dates(self) -> List<Named> {
  range_list(@first.day, @last_day + 1)
    .map(day => Named { year: @first.year, month: @first.month, day })
}

// A reader would work out this date's year without being told it.
spec fn is_implied(date: Named, opening: time.Date) -> Bool {
  reading.date_of(none, date.month, date.day, opening) == date
}

spec fn opening_of(validity: Validity) -> time.Date {
  time.date_of_epoch_day(validity.start.floor_div(1440))
}

spec fn is_agenda(agenda: Agenda, validity: Validity) -> Bool {
  validity.start.floor_div(1440) <= agenda.key <= (validity.end - 1).floor_div(1440)
    and agenda.value.size > 0
    and every each in agenda.value {
      validity.start <= each.start < validity.end and each.start.floor_div(1440) == agenda.key
    }
}

spec fn date_of(agenda: Agenda) -> Named { named(time.date_of_epoch_day(agenda.key)) }

spec fn spans_of(agenda: Agenda) -> List<Span?> { agenda.value.map(span_of) }

proof fn split_undoes_join(pieces: [[u8]], separator: u8) {
  require pieces.size > 0, every piece in pieces { not piece.has(separator) }
  decreases pieces.size
  claim pieces.join([separator]).parts(separator) == pieces

  if pieces.size > 1 { split_undoes_join(pieces[..pieces.size - 1], separator) }
}

spec fn are_times_of(pairs: [[u8]], agenda: Agenda) -> Bool {
  pairs.size == agenda.value.size and every i, each in agenda.value {
    reading.times_in(pairs[i]) == (each.start.floor_mod(1440), each.end.floor_mod(1440))
  }
}

// One date's times will do for another whose windows agree.
proof fn agenda_reads_back(agenda: Agenda, first: Agenda, pairs: [[u8]], validity: Validity) {
  require is_agenda(agenda, validity), are_times_of(pairs, first)
  require agenda.value.map(clock_times) == first.value.map(clock_times)
  claim reading.spans_on(date_of(agenda), pairs) == spans_of(agenda)
}

spec fn is_line_of(line: [u8], agendas: [Agenda], opening: time.Date) -> Bool {
  reading.line_dates(line, opening) == agendas.map(date_of)
    and reading.line_windows(line, opening) == agendas.flat_map(spans_of)
}

proof fn line_reads_back(dates: [[u8]], pairs: [[u8]], agendas: [Agenda], opening: time.Date) {
  require dates.size > 0, every word in dates { reading.is_word(word) and word.size <= 5 }
  require pairs.size > 0, every word in pairs { reading.is_word(word) and word.size > 5 }
  require reading.dates_in(dates, opening).dates == agendas.map(date_of)
  require every agenda in agendas { reading.spans_on(date_of(agenda), pairs) == spans_of(agenda) }
  claim is_line_of((dates + pairs).join(" "), agendas, opening)

  words = dates + pairs
  split_undoes_join(words, ' ')
  prove words[dates.size].size > 5
  prove reading.times_begin(words) == dates.size
  prove words[..dates.size] == dates and words[dates.size..] == pairs
  flat_map_same(agendas.map(date_of), date => reading.spans_on(date, pairs), agendas, spans_of)
}

proof fn lines_read_back(lines: [[u8]], groups: [Group], validity: Validity) {
  require lines.size > 0, every line in lines { not line.has('\n') }
  require lines.size == groups.size
  require every i, line in lines { is_line_of(line, groups[i].value, opening_of(validity)) }
  claim reading.windows_in(lines.join("\n") + "\n", validity)
    == groups.flat_map(group => group.value).flat_map(spans_of)
  claim reading.dates_named(lines.join("\n") + "\n", validity)
    == groups.flat_map(group => group.value).map(date_of)

  lines_add_up(lines, groups, opening_of(validity))
}

proof fn lines_add_up(lines: [[u8]], groups: [Group], opening: time.Date) {
  require lines.size == groups.size
  require every i, line in lines { is_line_of(line, groups[i].value, opening) }
  decreases lines.size
  claim lines.flat_map(line => reading.line_windows(line, opening))
    == groups.flat_map(group => group.value).flat_map(spans_of)
  claim lines.flat_map(line => reading.line_dates(line, opening))
    == groups.flat_map(group => group.value).map(date_of)

  if groups.last() is some(last) {
    earlier = groups[..groups.size - 1]
    lines_add_up(lines[..lines.size - 1], earlier, opening)
  }
}

proof fn words_make_one_line(words: [[u8]]) {
  require every word in words { reading.is_word(word) }
  decreases words.size
  claim not words.join(" ").has('\n')

  if words.size > 1 { words_make_one_line(words[..words.size - 1]) }
}

proof fn reordering_keeps_windows(written: [Agenda], agendas: [Agenda], windows: [Window]) {
  require is_permutation(written, agendas)
  require is_permutation(agendas.flat_map(agenda => agenda.value), windows)
  claim is_permutation(written.flat_map(spans_of), windows.map(span_of))

  spans = written.flat_map(spans_of)

  // A window's count is a sum over the dates, which doesn't depend on their order.
  prove every span in spans + agendas.flat_map(spans_of) {
    spans.count_of(span) == agendas.flat_map(spans_of).count_of(span)
  } by {
    counts_add_up(written, span)
    counts_add_up(agendas, span)
    permutation_sum(written, agendas, agenda => spans_of(agenda).count_of(span))
  }

  spans_add_up(agendas)
  permutation_map(agendas.flat_map(agenda => agenda.value), windows, span_of)
}

proof fn counts_add_up(agendas: [Agenda], span: Span?) {
  claim agendas.flat_map(spans_of).count_of(span)
    == agendas.sum(agenda => spans_of(agenda).count_of(span))
}

proof fn spans_add_up(agendas: [Agenda]) {
  decreases agendas.size
  claim agendas.flat_map(spans_of) == agendas.flat_map(agenda => agenda.value).map(span_of)

  if agendas.last() is some(last) {
    earlier = agendas[..agendas.size - 1]
    spans_add_up(earlier)
  }
}

proof fn reordering_keeps_dates_apart(written: [Agenda], agendas: [Agenda], validity: Validity) {
  require is_permutation(written, agendas), agendas.all_distinct(agenda => agenda.key)
  require every agenda in agendas { is_agenda(agenda, validity) }
  claim written.map(date_of).all_distinct(date => date)
}

spec fn are_groups_of<T, K: Key>(
  groups: [MapEntry<K, List<T>>],
  items: [T],
  key: fn(T) -> K,
) -> Bool {
  (every group in groups {
    identical(group.value, items.filter(item => key(item) == group.key))
  }) and groups.all_distinct(group => group.key)
}

proof fn groups_have_every_item<T, K: Key>(
  groups: [MapEntry<K, List<T>>],
  items: [T],
  key: fn(T) -> K,
) {
  require are_groups_of(groups, items, key)
  require every item in items {
    any group in groups { group.key == key(item) }
  }

  claim is_permutation(groups.flat_map(group => group.value), items)

  all = groups.flat_map(group => group.value)
  prove every item in all + items { all.count_of(item) == items.count_of(item) } by {
    only_its_group_has(item, groups, items, key)
  }
}

proof fn only_its_group_has<T, K: Key>(
  item: T,
  groups: [MapEntry<K, List<T>>],
  items: [T],
  key: fn(T) -> K,
) {
  require are_groups_of(groups, items, key)
  decreases groups.size
  claim groups.flat_map(group => group.value).count_of(item)
    == if any group in groups { group.key == key(item) } { items.count_of(item) } else { 0 }

  if groups.last() is some(last) {
    only_its_group_has(item, groups[..groups.size - 1], items, key)
  }
}
