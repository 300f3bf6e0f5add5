// The stored data, and the list of rules that every change has to follow.
import error
import json { Json }
import server/saved_state { Tx }
import server/store
import ./lockout { Tally }
import ./names { Name, UserId }
import ./renaming { Renaming }
import ./rules/elevations as elevation_rules
import ./rules/enrollments as enrollment_rules
import ./rules/failures as failure_rules
import ./rules/policy as policy_rules
import ./rules/removals as removal_rules
import ./rules/renames as rename_rules
import ./rules/sessions as session_rules
import ./standing
import ./trust { Demand, Method }

// A method as an administrator defined it. `id` stays the same through edits, but a method that's
// removed and defined again gets a new one, so nothing that referred to the old one comes back.
pub data Definition { id: Text, method: Method }

// A verifier may only report the methods that it was issued for, less any that were removed since.
pub type Holder = app | verifier(methods: List<Name>)

pub fn Holder.verifies(self, method: Str) -> Bool {
  self is :verifier(methods) and methods.any(name => name == method)
}

pub data ApiKey { name: Name, holder: Holder, hash: Text }
pub data ApiKeyIndexes { hash: store.Index<Text> }

pub ApiKeyIndexes is store.Indexes<Text, ApiKey> {
  fn add_keys(edit self, _id: Text, key: ApiKey) { @hash.add_unique(key.hash) }
}

// One of a user's ways to prove who they are. It has no device if it can be used on any, as a
// password can.
pub data Enrollment { method: Name, method_id: Text, device: Name?, tally: Tally = Tally {} }

// The planner compares every combination, and each enrollment multiplies their number.
pub const max_enrollments = 8

// A check that a user passed. `verifier` is the id of the key that reported it.
pub data Check { enrollment: Text, device: Name, passed_at: Moment, verifier: Text }

// `device` is the one that the session runs on.
pub data Session { user: UserId, device: Name, expires_at: Moment, checks: List<Check> = [] }
pub data SessionIndexes { expiry: store.Due, user: store.Index<Text> }

pub SessionIndexes is store.Indexes<Text, Session> {
  fn add_keys(edit self, _id: Text, session: Session) {
    @expiry.add(session.expires_at)
    @user.add(session.user)
  }
}

// What an elevation is for. `details` is a JSON object in a normal form.
pub data Intent { session: Text, action: Name, details: Text }

// `basis` is the checks that were counted.
pub type Stage = pending | granted(at: Moment, basis: List<Check>) | used

// The devices and the enrollments' ids that a user can't use now. They needn't match any of theirs.
pub data Without is Json { devices: Unusable = [], enrollments: Unusable = [] }
pub type Unusable = List<Text> where it.size <= 8, "can have at most 8 entries"

// `confirmations` are the checks that the user passed for this very elevation.
pub data Elevation {
  intent: Intent,
  stage: Stage,
  expires_at: Moment,
  confirmations: List<Check> = [],
  without: Without = Without {},
}

// Each can hold 64 KiB, so without a limit one session could fill the service's memory.
pub const max_elevations = 100

pub data ElevationIndexes { expiry: store.Due, session: store.Index<Text> }

pub ElevationIndexes is store.Indexes<Text, Elevation> {
  fn add_keys(edit self, _id: Text, elevation: Elevation) {
    @expiry.add(elevation.expires_at)
    @session.add(elevation.intent.session)
  }
}

pub type State {
  pub methods: store.Table<Text, Definition> = store.Table(),  // by name
  pub actions: store.Table<Text, Demand> = store.Table(),  // by name
  pub keys: store.Table<Text, ApiKey, store.InMemory, ApiKeyIndexes> = store.Table(),  // by id
  pub enrollments: store.Table<(Text, Text), Enrollment> = store.Table(),  // by user and id
  pub sessions: store.Table<Text, Session, store.InMemory, SessionIndexes> = store.Table(),
  pub elevations: store.Table<Text, Elevation, store.InMemory, ElevationIndexes> = store.Table(),

  // By user, the names that their devices were renamed from, until a device takes one again.
  // Callers may not have heard of a rename, and an old name would pass for another device.
  pub old_names: store.Table<(Text, Text), ()> = store.Table(),

  // The greatest id of any method, enrollment or key that has been removed, or of any elevation
  // that was ended to make room. New ones have to be greater, so none of those ids can come back,
  // and there's no list of them to keep.
  pub retired_through: Text = "",
}

pub State is store.Tables

pub const database = saved_state.Database<State>.new()

// An enrollment is listed until its method is removed, and then counts for nothing. A method may
// have millions of enrollments, so they're cut off here, at once, and not by deleting them.
pub fn State.is_listed(self, enrollment: Enrollment) -> Bool { @method_of(enrollment) is not none }

// Returns none unless the enrollment is listed.
pub fn State.method_of(self, enrollment: Enrollment) -> Method? {
  definition = try @methods.get(enrollment.method)
  if definition.id == enrollment.method_id { definition.method } else { none }
}

// A user's enrollments with their ids, including any that are no longer listed.
pub fn State.enrollments_of(self, user: Str) -> List<(Text, Enrollment)> {
  claim every (id, enrollment) in result { @enrollments.row((user, id)) == enrollment }
  claim every id: Text {
    if @enrollments.row((user, id)) is some(enrollment) { result.has((id, enrollment)) }
  }

  @enrollments.all().under(user).to_list().map((((_, id), enrollment)) => (id, enrollment))
}

// Fails if the user's device has been renamed from this name.
pub fn State.refuse_old_name(self, user: Str, device: Str) {
  if @old_names.has((user, device)) {
    fail error.conflict("That device has been renamed.", code: "wrong_device")
  }
}

// Returns an id for a new method, enrollment, key or elevation.
pub fn State.unused_id(self, edit tx: Tx) -> Text {
  id = tx.new_id()
  if id <= @retired_through { panic("the store's ids sort in the order that they're made") }
  id
}

// Keeps an id from being used again. It's for a method, an enrollment or a key that's removed, and
// for an elevation that's ended to make room. One that expires or is denied isn't retired.
pub fn State.retire(edit self, id: Str) {
  if id > @retired_through { @retired_through = id }
}

pub State is saved_state.Stored {
  // A key can be revoked while a request that used it is waiting for its turn.
  fn check_caller(self, user: saved_state.AppUser, _now: Moment) {
    if user.key_hash is not none and not @keys.has(user.id) {
      fail error.new(401, code: "key_revoked")
    }
  }

  // Every change has to pass these. They're in src/rules/, in a file for each group.
  fn rules(before: State, after: State, edit tx: Tx) {
    // A new table won't compile until it's listed here, as a reminder to give it rules.
    State {
      methods: _,
      actions: _,
      keys: _,
      enrollments: _,
      sessions: _,
      elevations: _,
      old_names: _,
      retired_through: _,
    } = after

    policy_rules.only_an_admin_edits(before, after, edit tx)
    policy_rules.keys_lose_removed_methods(before, after, edit tx)
    policy_rules.keys_keep_other_methods(before, after, edit tx)

    enrollment_rules.only_an_app_enrolls(before, after, edit tx)
    enrollment_rules.stay_few(before, after, edit tx)
    enrollment_rules.keep_method_and_device(before, after, edit tx)
    enrollment_rules.never_overlap(before, after, edit tx)

    failure_rules.grow_one_at_a_time(before, after, edit tx)
    failure_rules.only_an_app_unlocks(before, after, edit tx)

    session_rules.keep_their_user(before, after, edit tx)
    session_rules.checks_are_vouched_for(before, after, edit tx)
    session_rules.confirmations_are_vouched_for(before, after, edit tx)
    session_rules.checks_stay_on_record(before, after, edit tx)

    elevation_rules.keep_their_intent(before, after, edit tx)
    elevation_rules.questions_have_room(before, after, edit tx)
    elevation_rules.questions_spare_other_sessions(before, after, edit tx)
    elevation_rules.questions_end_in_time(before, after, edit tx)
    elevation_rules.grants_are_earned(before, after, edit tx)
    elevation_rules.grants_end_in_time(before, after, edit tx)
    elevation_rules.grants_work_once(before, after, edit tx)

    removal_rules.ids_stay_retired(before, after, edit tx)

    rename_rules.old_names_stay_old(before, after, edit tx)
    rename_rules.old_names_go_unused(before, after, edit tx)

    // The rest are only proved, and aren't checked on each write. Keep them here, since a function
    // passes the proofs above on to the routes only while it has a `proved require` of its own.

    // No change renames a device in only some of its user's rows, or does anything else with it.
    proved require every made: Renaming {
      if made.moves_one(before, after) { made.leads(before, after) }
    }

    // A rename adds and drops no check, and moves no elevation to another stage.
    proved require every made: Renaming {
      if made.moves_one(before, after) { made.keeps_records(before, after) }
    }

    // No change gives two of a user's devices one name.
    proved require every made: Renaming {
      if made.moves_one(before, after) { made.keeps_apart(before, tx.now) }
    }

    // A canceled check never counts again.
    proved require standing.revives_nothing(before, after)
  }
}
