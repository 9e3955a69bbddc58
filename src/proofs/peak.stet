// Why legs that are added after today change nothing that a station did before.
part of peak

// A station that hasn't been back can only get back in one of the legs ahead.
pub proof fn return_is_ahead(
  history: History,
  legs: [Leg],
  ahead: [Leg],
  sinking: Range,
  began_by: Day,
  past: Recovery,
  due: Range,
) {
  require every leg in ahead { leg.motion is none }
  require history.is_recovery(past, legs, sinking, began_by), past is not :regained(_)
  require history.is_recovery(:regained(due), legs + ahead, sinking, began_by)
  claim any leg in ahead { leg.to == due.latest }

  spec all = legs + ahead
  fall_is_kept(legs, ahead, sinking)
  prove fall_in(all, sinking) is not none

  if fall_in(legs, sinking) is some(fall) {
    prove identical(all[..fall], legs[..fall])
    spec greatest = history.greatest_peak_of(legs, fall, sinking, began_by)
    prove identical(history.greatest_peak_of(all, fall, sinking, began_by), greatest)
    prove has_usable_reading(all, fall, sinking) == has_usable_reading(legs, fall, sinking)
    prove history.may_have_missed_peak(all, fall) == history.may_have_missed_peak(legs, fall)
    prove every at in fall..legs.size {
      history.settles(all, sinking, fall, at, greatest)
        == history.settles(legs, sinking, fall, at, greatest)
    } by {
      rise_is_kept(legs, ahead, fall, at + 1)
    }
  }
}

proof fn fall_is_kept(legs: [Leg], ahead: [Leg], sinking: Range) {
  require every leg in ahead { leg.motion is none }
  claim fall_in(legs + ahead, sinking) == fall_in(legs, sinking)
}

proof fn rise_is_kept(legs: [Leg], ahead: [Leg], from: Int, to: Int) {
  require to <= legs.size
  decreases to
  claim identical(rise_in(legs + ahead, from, to), rise_in(legs, from, to))

  if to > 0 { rise_is_kept(legs, ahead, from, to - 1) }
}

// A station that's known not to be back yet is still watching, and knows how far it has to go.
pub proof fn waiting_has_height(history: History, legs: [Leg], sinking: Range, began_by: Day) {
  require history.is_recovery(:not_yet, legs, sinking, began_by)
  claim legs.last() is some(last) and history.today - last.to <= 7
  claim not history.is_from_peak(none, legs, sinking, began_by)
}

// If a vote is carried by stations that were back in an earlier one, in which no more could tell,
// then that was carried too.
pub proof fn vote_is_kept(cast: [Recovery], past: [Recovery], range: Range, recovery: Recovery) {
  require is_vote_of(:regained(range), cast), is_vote_of(recovery, past)
  require only_adds_after(cast, past, range.latest)
  claim recovery is :regained(_)

  counts_are_kept(cast, past, range.latest)
}

spec fn only_adds_after(cast: [Recovery], past: [Recovery], day: Int) -> Bool {
  cast.size == past.size and every i, vote in cast {
    (vote != :unknown or past[i] == :unknown)
      and if vote is :regained(range) and range.latest <= day { past[i] is :regained(_) }
  }
}

proof fn counts_are_kept(cast: [Recovery], past: [Recovery], day: Int) {
  require only_adds_after(cast, past, day)

  spec back = past.count(recovery => recovery is :regained(_))
  claim back_by(cast, day) <= back
  claim cast.count(recovery => recovery is :regained(_))
      + cast.count(recovery => recovery is :not_yet)
    >= back + past.count(recovery => recovery is :not_yet)

  if cast.size > 0 {
    counts_are_kept(cast[..cast.size - 1], past[..past.size - 1], day)
  }
}

pub spec fn History.is_like(self, other: History) -> Bool {
  @first_day == other.first_day
    and @today == other.today
    and every range: Range { @sinkings.has(range) == other.sinkings.has(range) }
}

// The rules give a station one kind of answer, whatever order the history has its sinkings in.
pub proof fn recoveries_agree(
  one: History,
  other: History,
  a: Recovery,
  b: Recovery,
  legs: [Leg],
  sinking: Range,
  began_by: Day,
) {
  require one.is_like(other)
  require one.is_recovery(a, legs, sinking, began_by), other.is_recovery(b, legs, sinking, began_by)
  claim (a is :regained(_)) == (b is :regained(_)) and (a == :not_yet) == (b == :not_yet)

  prove every leg: Leg { one.can_compare(leg) == other.can_compare(leg) }

  if fall_in(legs, sinking) is some(fall) {
    prove one.may_have_missed_peak(legs, fall) == other.may_have_missed_peak(legs, fall)
    prove identical(one.least_peak_of(legs[..fall]), other.least_peak_of(legs[..fall]))
    spec greatest = one.greatest_peak_of(legs, fall, sinking, began_by)
    prove identical(other.greatest_peak_of(legs, fall, sinking, began_by), greatest)
    prove every at in fall..legs.size {
      one.settles(legs, sinking, fall, at, greatest)
        == other.settles(legs, sinking, fall, at, greatest)
    }
  }
}
