// Why the schedule text reads back.
part of notice

spec fn named(date: time.Date) -> Named {
  Named { year: date.year, month: date.month, day: date.day }
}

spec fn Run.dates(self) -> List<Named> {
  range_list(@first.day, @last_day + 1)
    .map(day => Named { year: @first.year, month: @first.month, day })
}

// A reader would work out this date's year without being told it.
spec fn is_implied(date: Named, opening: time.Date) -> Bool {
  reading.date_of(none, date.month, date.day, opening) == date
}

spec fn opening_of(validity: Validity) -> time.Date {
  time.date_of_epoch_day(validity.start.floor_div(1440))
}

// A date and two clock times are enough to give a window.
proof fn window_reads_back(window: Window, validity: Validity) {
  require validity.start <= window.start < validity.end
  require window.start < window.end < window.start + 1440
  claim reading.span_on(
    named(time.date_of_epoch_day(window.start.floor_div(1440))),
    window.start.floor_mod(1440),
    window.end.floor_mod(1440),
  ) == span_of(window)
}

proof fn split_undoes_join(pieces: [[u8]], separator: u8) {
  require pieces.size > 0, every piece in pieces { not piece.has(separator) }
  decreases pieces.size
  claim pieces.join([separator]).parts(separator) == pieces

  if pieces.size > 1 { split_undoes_join(pieces[..pieces.size - 1], separator) }
}

proof fn lines_read_back(lines: [[u8]], validity: Validity) {
  require lines.size > 0, every line in lines { not line.has('\n') }
  claim reading.windows_in(lines.join("\n") + "\n", validity)
    == lines.flat_map(line => reading.line_windows(line, opening_of(validity)))

  prove (lines.join("\n") + "\n").parts('\n')[..lines.size] == lines
}

proof fn words_make_one_line(words: [[u8]]) {
  require every word in words { reading.is_word(word) }
  decreases words.size
  claim not words.join(" ").has('\n')

  if words.size > 1 { words_make_one_line(words[..words.size - 1]) }
}

// A pair of times, and the windows that have them.
type Group = MapEntry<(ClockTime, ClockTime), List<Window>>

spec fn are_groups_of(groups: [Group], windows: [Window]) -> Bool {
  (every group in groups {
    identical(group.value, windows.filter(each => clock_times(each) == group.key))
  })
    and every j in 0..groups.size {
      every i in 0..j { groups[i].key != groups[j].key }
    }
}

proof fn groups_have_every_window(groups: [Group], windows: [Window]) {
  require are_groups_of(groups, windows)
  require every each in windows {
    any group in groups { group.key == clock_times(each) }
  }

  claim is_permutation(groups.flat_map(group => group.value), windows)

  all = groups.flat_map(group => group.value)
  prove every each in all + windows { all.count_of(each) == windows.count_of(each) } by {
    only_its_group_has(each, groups, windows)
  }
}

proof fn only_its_group_has(window: Window, groups: [Group], windows: [Window]) {
  require are_groups_of(groups, windows)
  decreases groups.size
  claim groups.flat_map(group => group.value).count_of(window)
    == if any group in groups { group.key == clock_times(window) } {
      windows.count_of(window)
    } else {
      0
    }

  if groups.last() is some(last) {
    only_its_group_has(window, groups[..groups.size - 1], windows)
  }
}
