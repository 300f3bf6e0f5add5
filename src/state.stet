// The stored data, and the rules that every change has to follow.
import error
import json { Json }
import server/saved_state { Tx }
import server/store
import ./access
import ./evidence
import ./lockout { Tally }
import ./names { Name, UserId }
import ./renaming
import ./rules/enrollments as enrollment_rules
import ./rules/failures as failure_rules
import ./rules/policy as policy_rules
import ./rules/removals as removal_rules
import ./trust { Demand, Method }

// A method as an administrator defined it. `id` stays the same through edits, but a method that's
// removed and defined again gets a new one, so nothing that referred to the old one comes back.
pub data Definition { id: Text, method: Method }

// A verifier may only report the methods that it was issued for, less any that were removed since.
pub type Holder = app | verifier(methods: List<Name>)

pub fn Holder.verifies(self, method: Str) -> Bool {
  self is :verifier(methods) and methods.any(name => name == method)
}

pub data ApiKey { name: Name, holder: Holder, hash: Text }
pub data ApiKeyIndexes { hash: store.Index<Text> }

pub ApiKeyIndexes is store.Indexes<Text, ApiKey> {
  fn add_keys(edit self, _id: Text, key: ApiKey) { @hash.add_unique(key.hash) }
}

// One of a user's ways to prove who they are. It has no device if it can be used on any, as a
// password can.
pub data Enrollment { method: Name, method_id: Text, device: Name?, tally: Tally = Tally {} }

// The planner compares every combination, and each enrollment multiplies their number.
pub const max_enrollments = 8

// A check that a user passed. `verifier` is the id of the key that reported it.
pub data Check { enrollment: Text, device: Name, passed_at: Moment, verifier: Text }

// `device` is the one that the session runs on.
pub data Session { user: UserId, device: Name, expires_at: Moment, checks: List<Check> = [] }
pub data SessionIndexes { expiry: store.Due, user: store.Index<Text> }

pub SessionIndexes is store.Indexes<Text, Session> {
  fn add_keys(edit self, _id: Text, session: Session) {
    @expiry.add(session.expires_at)
    @user.add(session.user)
  }
}

// What an elevation is for. `details` is a JSON object in a normal form.
pub data Intent { session: Text, action: Name, details: Text }

// `basis` is the checks that were counted.
pub type Stage = pending | granted(at: Moment, basis: List<Check>) | used

// The devices and the enrollments' ids that a user can't use now. They needn't match any of theirs.
pub data Without is Json { devices: Unusable = [], enrollments: Unusable = [] }
pub type Unusable = List<Text> where it.size <= 8, "can have at most 8 entries"

// `confirmations` are the checks that the user passed for this very elevation.
pub data Elevation {
  intent: Intent,
  stage: Stage,
  expires_at: Moment,
  confirmations: List<Check> = [],
  without: Without = Without {},
}

// Each can hold 64 KiB, so without a limit one session could fill the service's memory.
pub const max_elevations = 100

pub data ElevationIndexes { expiry: store.Due, session: store.Index<Text> }

pub ElevationIndexes is store.Indexes<Text, Elevation> {
  fn add_keys(edit self, _id: Text, elevation: Elevation) {
    @expiry.add(elevation.expires_at)
    @session.add(elevation.intent.session)
  }
}

pub type State {
  pub methods: store.Table<Text, Definition> = store.Table(),  // by name
  pub actions: store.Table<Text, Demand> = store.Table(),  // by name
  pub keys: store.Table<Text, ApiKey, store.InMemory, ApiKeyIndexes> = store.Table(),  // by id
  pub enrollments: store.Table<(Text, Text), Enrollment> = store.Table(),  // by user and id
  pub sessions: store.Table<Text, Session, store.InMemory, SessionIndexes> = store.Table(),
  pub elevations: store.Table<Text, Elevation, store.InMemory, ElevationIndexes> = store.Table(),

  // By user, the names that their devices were renamed from, until a device takes one again.
  // Callers may not have heard of a rename, and an old name would pass for another device.
  pub old_names: store.Table<(Text, Text), ()> = store.Table(),

  // The greatest id of any method, enrollment or key that has been removed. New ones have to be
  // greater, so a removed id can't come back, and there's no list of them to keep.
  pub retired_through: Text = "",
}

pub State is store.Tables

pub const database = saved_state.Database<State>.new()

// Returns none if the enrollment's method has been removed. A method may have millions of
// enrollments, so they're cut off here, at once, and not by deleting them.
pub fn State.method_of(self, enrollment: Enrollment) -> Method? {
  definition = try @methods.get(enrollment.method)
  if definition.id == enrollment.method_id { definition.method } else { none }
}

// A user's enrollments with their ids, including any whose method has been removed.
pub fn State.enrollments_of(self, user: Str) -> List<(Text, Enrollment)> {
  claim every (id, enrollment) in result { @enrollments.row((user, id)) == enrollment }
  claim every id: Text {
    if @enrollments.row((user, id)) is some(enrollment) { result.has((id, enrollment)) }
  }

  @enrollments.all().under(user).to_list().map((((_, id), enrollment)) => (id, enrollment))
}

// Fails if the user's device has been renamed from this name.
pub fn State.refuse_old_name(self, user: Str, device: Str) {
  if @old_names.has((user, device)) {
    fail error.conflict("That device has been renamed.", code: "wrong_device")
  }
}

// Returns an id for a new method, enrollment or key.
pub fn State.unused_id(self, edit tx: Tx) -> Text {
  id = tx.new_id()
  if id <= @retired_through { panic("the store's ids sort in the order that they're made") }
  id
}

// Records that a method, an enrollment or a key with this id has been removed.
pub fn State.retire(edit self, id: Str) {
  if id > @retired_through { @retired_through = id }
}

fn State.is_fair_report(self, user: Str, check: Check, sender: Str, now: Moment) -> Bool {
  enrollment = @enrollments.get((user, check.enrollment)) else return false
  access.may_report(self, sender, enrollment)
    and (enrollment.device is none or enrollment.device == check.device)
    and not @old_names.has((user, check.device))
    and not enrollment.tally.is_locked(now)
    and check.verifier == sender
    and check.passed_at == now
}

// Whether each standing check among `earlier` has one among `later` with its enrollment and its
// device. One that was made away from the session's device may give way to another that was too.
fn State.keeps_checks(self, session: Session, earlier: [Check], later: [Check]) -> Bool {
  earlier.all(check => {
    later.any(other => {
      are_both_away = check.device != session.device and other.device != session.device
      other.enrollment == check.enrollment and (other.device == check.device or are_both_away)
    }) or evidence.method_behind(self, session.user, check) is none
  })
}

pub State is saved_state.Stored {
  // A key can be revoked while a request that used it is waiting for its turn.
  fn check_caller(self, user: saved_state.AppUser, _now: Moment) {
    if user.key_hash is not none and not @keys.has(user.id) {
      fail error.new(401, code: "key_revoked")
    }
  }

  fn rules(before: State, after: State, edit tx: Tx) {
    // A new table won't compile until it's listed here.
    State {
      methods: _,
      actions: _,
      keys: _,
      enrollments,
      sessions,
      elevations,
      old_names,
      retired_through,
    } = after

    policy_rules.only_an_admin_edits(before, after, edit tx)
    policy_rules.keys_lose_removed_methods(before, after, edit tx)
    policy_rules.keys_keep_other_methods(before, after, edit tx)

    enrollment_rules.only_an_app_enrolls(before, after, edit tx)
    enrollment_rules.stay_few(before, after, edit tx)
    enrollment_rules.keep_method_and_device(before, after, edit tx)
    enrollment_rules.never_overlap(before, after, edit tx)

    failure_rules.grow_one_at_a_time(before, after, edit tx)
    failure_rules.only_an_app_unlocks(before, after, edit tx)

    removal_rules.ids_stay_retired(before, after, edit tx)
    proved require evidence.revives_nothing(before, after)

    // No change renames a device in only some of its user's rows, or does anything else with it.
    proved require every made: renaming.Renaming {
      if made.moves_one(before, after) { made.leads(before, after) }
    }

    // So the rules below, which let a row follow a rename, let nothing else through with it.
    proved require every made: renaming.Renaming {
      if made.moves_one(before, after) { made.keeps_records(before, after) }
    }

    // No change gives two of a user's devices one name.
    proved require every made: renaming.Renaming {
      if made.moves_one(before, after) { made.keeps_apart(before, tx.now) }
    }

    stay_old = old_names.all_changes(before.old_names, ((user, name), earlier, later) => {
      if later is not none {
        return earlier is not none or renaming.made_by(before, after, user)?.from == name
      }

      earlier is none or after.enrollments_of(user).any(((id, row)) => {
        row.device == name and before.enrollments.get((user, id))?.device != name
      })
    })

    kept_stay_old =
      tx.keeps_rule("a name is old only from a rename, and until an enrollment takes it", stay_old)
    proved require kept_stay_old

    take_no_old_name = enrollments.all_changes(before.enrollments, ((user, _), earlier, later) => {
      device = later?.device else return true
      earlier?.device == device or not old_names.has((user, device))
    })
      and sessions.all_changes(before.sessions, (_, earlier, later) => {
        session = later else return true
        earlier?.device == session.device or not old_names.has((session.user, session.device))
      })

    kept_take_no_old_name =
      tx.keeps_rule("no enrollment or session takes a name that's still old", take_no_old_name)
    proved require kept_take_no_old_name

    same_user = sessions.all_changes(before.sessions, (_, earlier, later) => {
      earlier is none or later is none or earlier?.user == later?.user
    })

    kept_same_user = tx.keeps_rule("a session never passes to another user", same_user)
    proved require kept_same_user

    are_vouched = sessions.all_changes(before.sessions, (_, earlier, later) => {
      session = later else return true
      session.checks.all(check => {
        (earlier is some(was) and was.checks.has(check))
          or before.is_fair_report(session.user, check, tx.user_id, tx.now)
      }) or renaming.explains_session(before, after, earlier, session)
    })

    kept_are_vouched =
      tx.keeps_rule("only a method's verifier reports a check, and can't misdate it", are_vouched)
    proved require kept_are_vouched

    are_confirmed = elevations.all_changes(before.elevations, (_, earlier, later) => {
      elevation = later else return true
      elevation.confirmations.all(check => {
        (earlier is some(was) and was.confirmations.has(check))
          or (before.sessions.get(elevation.intent.session) is some(session)
            and before.is_fair_report(session.user, check, tx.user_id, tx.now))
      }) or renaming.explains_elevation(before, after, earlier, elevation)
    })

    kept_are_confirmed =
      tx.keeps_rule("only a method's verifier reports a confirmation", are_confirmed)
    proved require kept_are_confirmed

    are_kept = sessions.all_changes(before.sessions, (_, earlier, later) => {
      was = earlier else return true
      session = later else return true
      after.keeps_checks(was, was.checks, session.checks)
        or renaming.explains_session(before, after, earlier, session)
    })
      and elevations.all_changes(before.elevations, (_, earlier, later) => {
        was = earlier else return true
        elevation = later else return true
        session = before.sessions.get(was.intent.session) else return true
        after.keeps_checks(session, was.confirmations, elevation.confirmations)
          or renaming.explains_elevation(before, after, earlier, elevation)
      })

    kept_are_kept =
      tx.keeps_rule("a check or a confirmation is kept until it's replaced or canceled", are_kept)
    proved require kept_are_kept

    same_intent = elevations.all_changes(before.elevations, (_, earlier, later) => {
      earlier is none or later is none or earlier?.intent == later?.intent
    })

    kept_same_intent =
      tx.keeps_rule("an elevation's session, action and details never change", same_intent)
    proved require kept_same_intent

    have_room = elevations.all_changes(before.elevations, (_, earlier, later) => {
      question = later else return true
      earlier is not none or elevations.count_by(it => it.session, question.intent.session) <= 100
    })

    kept_have_room = tx.keeps_rule("no question takes its session past 100 elevations", have_room)
    proved require kept_have_room

    end_own = elevations.all_changes(before.elevations, (new_id, earlier, later) => {
      question = later else return true
      if earlier is not none { return true }
      new_id > before.retired_through
        and elevations.all_changes(before.elevations, (id, was, left) => {
          left is not none
            or (was?.intent.session == question.intent.session and id <= retired_through)
        })
    })

    kept_end_own =
      tx.keeps_rule("a question ends only its own session's elevations, and for good", end_own)
    proved require kept_end_own

    are_earned = elevations.all_changes(before.elevations, (_, earlier, later) => {
      elevation = later else return true
      :granted(at, basis) = elevation.stage else return true
      if earlier == later { return true }
      if renaming.explains_elevation(before, after, earlier, elevation) { return true }
      session = before.sessions.get(elevation.intent.session) else return false
      at == tx.now
        and basis.all(check => session.checks.has(check) or elevation.confirmations.has(check))
        and evidence.is_backed(before, elevation)
    })

    kept_are_earned =
      tx.keeps_rule("an elevation is granted only on enough of its session's checks", are_earned)
    proved require kept_are_earned

    end_soon = elevations.all_changes(before.elevations, (_, earlier, later) => {
      elevation = later else return true
      if elevation.stage is not :granted(_, _) or earlier == later { return true }
      if renaming.explains_elevation(before, after, earlier, elevation) { return true }
      before.sessions.get(elevation.intent.session) is some(session)
        and elevation.expires_at <= min(tx.now + 1m, session.expires_at)
    })

    kept_end_soon = tx.keeps_rule("a grant ends within a minute, and with its session", end_soon)
    proved require kept_end_soon

    wait_briefly = elevations.all_changes(before.elevations, (_, earlier, later) => {
      elevation = later else return true
      if elevation.stage is not :pending or earlier?.expires_at == elevation.expires_at {
        return true
      }

      before.sessions.get(elevation.intent.session) is some(session)
        and elevation.expires_at <= min(tx.now + 10m, session.expires_at)
    })

    kept_wait_briefly =
      tx.keeps_rule("a question ends within ten minutes, and with its session", wait_briefly)
    proved require kept_wait_briefly

    work_once = elevations.all_changes(before.elevations, (_, earlier, later) => {
      elevation = later else return true
      was = earlier else return elevation.stage is not :used
      if was.stage is :pending { return elevation.stage is not :used }
      was == elevation
        or (elevation.stage is :used
          and was.stage is :granted(at, _)
          and at <= tx.now < was.expires_at
          and evidence.is_backed(before, was))
        or renaming.explains_elevation(before, after, earlier, elevation)
    })

    kept_work_once = tx.keeps_rule(
      "a granted elevation can only be used, once, in time and while backed",
      work_once,
    )
    proved require kept_work_once
  }
}
