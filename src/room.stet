// Which of a session's elevations end when a question takes it over its limit.
import ./state { State, max_elevations }

// Brings a session back to its limit, once the question `newest` has been added. That ends one
// elevation at most, unless the session was saved before there was a limit.
pub fn make_room(edit state: State, session: Str, newest: Str, now: Moment) {
  proved require state.elevations.row(newest)?.intent.session == session

  // No more end than have to. The 100 is written out, to catch a slip in `max_elevations`.
  claim count_in(state, session) == min(count_in(old state, session), 100)

  // None ends while another, apart from the newest, should have gone first.
  claim every ended: Text {
    every kept: Text {
      has_ended =
        (old state).elevations.row(ended) is not none and state.elevations.row(ended) is none
      if has_ended and state.elevations.row(kept)?.intent.session == session and kept != newest {
        may_end_first(old state, ended, kept, now)
      }
    }
  }

  // Only the session's other elevations end, and nothing else changes, so its checks stay.
  claim every id: Text {
    state.elevations.row(id) == (old state).elevations.row(id)
      or (state.elevations.row(id) is none
        and (old state).elevations.row(id)?.intent.session == session
        and id != newest
        and id <= state.retired_through)
  }

  claim state.retired_through >= (old state).retired_through
  claim identical(state, State {
    ..old state,
    elevations: state.elevations,
    retired_through: state.retired_through,
  })

  ids = state.elevations.all_with_key(it => it.session, session).keys()
  if ids.size <= max_elevations { return }

  queue = in_ending_order(state, ids.filter(id => id != newest), now)
  for done in 0..ids.size - max_elevations {
    invariant count_in(state, session) == ids.size - done
    invariant state.retired_through >= (old state).retired_through
    invariant every id: Text {
      if queue[..done].has(id) {
        state.elevations.row(id) is none and id <= state.retired_through
      } else {
        state.elevations.row(id) == (old state).elevations.row(id)
      }
    }

    state.elevations.remove(queue[done])
    state.retire(queue[done])
  }
}

fn in_ending_order(state: State, ids: [Text], now: Moment) -> List<Text> {
  proved require ids.all(id => state.elevations.row(id) is not none)
  claim is_permutation(result, ids)
  claim every j in 0..result.size {
    every i in 0..j { may_end_first(state, result[i], result[j], now) }
  }

  // Ids sort in the order that their questions were asked.
  ids.sorted_by(id => (rank_of(state, id, now), id[..]))
}

// The lowest rank ends first. One that has expired is only waiting to be cleared away.
fn rank_of(state: State, id: Str, now: Moment) -> Int {
  rank = state.elevations.read(id, row => {
    if row.expires_at <= now { 0 } else if row.stage is :used { 1 } else { 2 }
  })

  rank else panic("it was just listed")
}

spec fn count_in(state: State, session: Str) -> Int {
  state.elevations.rows_with(it => it.session, session).size()
}

// An expired elevation goes before any that isn't, then a used one, and then the earliest asked.
spec fn may_end_first(state: State, id: Str, other_id: Str, now: Moment) -> Bool {
  first = state.elevations.row(id) else return false
  other = state.elevations.row(other_id) else return false
  if first.expires_at <= now { return true }
  now < other.expires_at and match (first.stage, other.stage) {
    (:used, :used) => id <= other_id
    (:used, _) => true
    (_, :used) => false
    (_, _) => id <= other_id
  }
}
