// Lemmas about the figures that each minute counts by.
part of history

// Minutes with the same figures each bring the same energy.
proof fn stretch_adds_up(
  figures: Figures,
  booking: Booking,
  start: Int,
  end: Int,
  each_minute: Int,
) {
  require booking.hours.start <= start <= end
  require every minute in start..end { figures.energy_at(booking, minute) == each_minute }
  claim figures.energy_until(booking, end)
    == figures.energy_until(booking, start) + each_minute * (end - start)
  decreases end - start

  if start < end {
    stretch_adds_up(figures, booking, start, end - 1, each_minute)
  }
}

// New work counts by the present figures.
pub proof fn new_work_is_plain(figures: Figures, booking: Booking) {
  require is_numbered(figures.levels, booking.next_revision),
    is_numbered(figures.paths, booking.next_revision)
  claim figures.energy_until(booking, booking.hours.end)
    == energy_of(figures.level, figures.path) * (booking.hours.end - booking.hours.start)

  stretch_adds_up(
    figures,
    booking,
    booking.hours.start,
    booking.hours.end,
    energy_of(figures.level, figures.path),
  )
}

pub proof fn hours_change_no_figure<T: Plain + Equal>(
  formers: [Former<T>],
  present: T?,
  booking: Booking,
  other: Booking,
  minute: Int,
) {
  require booking.date == other.date, booking.next_revision == other.next_revision
  claim identical(
    figure_at(formers, present, booking, minute),
    figure_at(formers, present, other, minute),
  )
  decreases formers.size

  if formers.last() is some(last) {
    hours_change_no_figure(formers[..formers.size - 1], some(last.figure), booking, other, minute)
  }
}

// Work brings at least as much as other work if it lasts as long, and each minute does.
pub proof fn energy_is_covered(
  figures: Figures,
  booking: Booking,
  end: Int,
  new_figures: Figures,
  new_booking: Booking,
  new_end: Int,
) {
  require booking.hours.start == new_booking.hours.start, end <= new_end
  require every minute in booking.hours.start..end {
    figures.energy_at(booking, minute) <= new_figures.energy_at(new_booking, minute)
  }

  claim figures.energy_until(booking, end) <= new_figures.energy_until(new_booking, new_end)
  decreases new_end

  if new_end > booking.hours.start {
    energy_is_covered(
      figures,
      booking,
      min(end, new_end - 1),
      new_figures,
      new_booking,
      new_end - 1,
    )
  }
}

pub proof fn part_is_no_louder(figures: Figures, part: Booking, whole: Booking) {
  require part == Booking { ..whole, hours: part.hours }
  require part.hours.start == whole.hours.start, part.hours.end <= whole.hours.end
  claim figures.energy_until(part, part.hours.end) <= figures.energy_until(whole, whole.hours.end)
}
