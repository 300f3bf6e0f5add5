// Drives the server through generated histories, and compares each reply with a slow, plain model.
// The model is written from README.md and NOTES.md, and calls none of the server's code.
import json
import server/scenarios { Reply, TestClient, wait }
import ./scene {
  Bank, Missing, Tally, admin, define_action, define_method, holder_of, issue_verifier_key,
  retry_at, tally_in, with_bank,
}

with scenarios

data Way { kind: Text, strength: Int, nuisance: Int, life: Int, locks: (Int, Int)? = none }

// The model counts only the minutes that it waits, and not the milliseconds that requests take.
// With these times, no check's worth drops and no lock ends within ten seconds of a whole minute.
const ways = [
  Way { kind: "knowledge", strength: 3, nuisance: 2, life: 1199 },
  Way { kind: "possession", strength: 4, nuisance: 3, life: 639, locks: (2, 750) },
  Way { kind: "possession", strength: 6, nuisance: 5, life: 589, locks: (3, 270) },
  Way { kind: "inherence", strength: 4, nuisance: 1, life: 319, locks: (1, 450) },
]

// Each starts out as the way in the same place, and an edit gives it another.
const methods: List<Text> = ["password", "totp", "key", "face"]
const devices: List<Text> = ["laptop", "phone", "fob"]
const device_names: List<Text> = devices + ["pixel", "blue", "spare"]

fn Way.worth(self, age: Int) -> Int {
  if 2 * age <= @life { @strength } else { max(@strength * 2 * (@life - age) / @life, 0) }
}

test "the model's shelf lives leave ten seconds for the requests" {
  for way in ways {
    for minutes in 0..=20 {
      expect way.worth(60 * minutes + 10) == way.worth(60 * minutes)
    }
  }
}

type Pick = Int where 0 <= it <= 11
type Kinds = Int where 0 <= it <= 3

data Want {
  strength: Pick,
  kinds: Kinds,
  needs_confirmation: Bool,
  is_urgent: Bool,
  confirmer: Pick? = none,
}

// The strength that a confirmation's method needs, from below the weakest to above the strongest.
fn Want.confirmation_strength(self) -> Int? {
  if @needs_confirmation { @confirmer.map(pick => [4, 5, 6, 3, 7, 2][pick % 6]) } else { none }
}

// What a user does about the checks that an answer names.
type Reaction = passes_all(repeats: Bool) | passes_one(which: Pick, confirms: Bool) | passes_none

// What a user says that they can't use: one of the devices, and one of anybody's enrollments.
data Lack { device: Pick?, enrollment: Pick? }

type Step =
  | enroll(session: Pick, method: Pick, device: Pick?)
  | unenroll(Pick)
  | remove_method(Pick)
  | edit_method(method: Pick, way: Pick)
  | revoke_key(Pick)
  | end_session(Pick)
  | visit(session: Pick, device: Pick)
  | pass(session: Pick, enrollment: Pick, device: Pick, key: Pick)
  | guess(session: Pick, enrollment: Pick, device: Pick, key: Pick, times: Pick)
  | lift_lock(Pick)
  | rename(session: Pick, from: Pick, to: Pick)
  | wait(minutes: Pick)
  | act(session: Pick, want: Want, reaction: Reaction, lack: Lack?)
  | confirm(question: Pick, enrollment: Pick, device: Pick, key: Pick)
  | ask_again(question: Pick, reaction: Reaction, lack: Lack?)
  | edit_action(question: Pick, want: Want)
  | redeem(question: Pick, is_from_elsewhere: Bool)

// `ends` is in the model's seconds, and `until` is the time that the server gave.
data Lock { ends: Int, until: Moment }

data Enrolled {
  id: Text,
  user: Text,
  method: Int,
  device: Text?,
  failures: Int = 0,
  lock: Lock? = none,
}

data Key { id: Text, client: TestClient, methods: List<Text> }

// `is_replaced` marks a confirmation that its session no longer had at the time of a rename.
data Passed {
  enrollment: Text,
  device: Text,
  at: Int,
  key: Text,
  confirms: Text?,
  is_replaced: Bool = false,
}

data Session { id: Text, user: Text, device: Text, passed: List<Passed> = [] }

// One way to count an enrollment. `check` is none if the user has yet to pass it.
data Use {
  id: Text,
  device: Text,
  kind: Text,
  strength: Int,
  worth: Int,
  cost: Int,
  check: Passed?,
}

// `bases` are the sets of checks that the server may have counted. It doesn't say which.
type Stage =
  | pending
  | denied
  | crowded_out
  | granted(at: Int, bases: List<List<Passed>>)
  | used(granted_at: Int)

// The action is named for the step that asked about it.
data Question {
  id: Text,
  session: Text,
  action: Text,
  want: Want,
  at: Int,
  stage: Stage = :pending,
  missing: Missing = Missing {},
}

type Model {
  bank: Bank,
  keys: List<Key>,  // Reports are made with the first two.
  sessions: List<Session>,
  defined: List<Way> = copy ways,
  enrolled: List<Enrolled> = [],
  old_names: List<(Text, Text)> = [],  // with their users
  questions: List<Question> = [],
  seconds: Int = 0,
}

// Half of the steps go to the first session, so that it builds up a long history.
fn seat(pick: Pick) -> Int { [0, 0, 1, 2][pick % 4] }

// Returns none if the check has been canceled.
fn Model.way_behind(self, check: Passed) -> Way? {
  if not @keys.any(key => key.id == check.key) { return none }
  @defined[(try @enrolled.first_where(row => row.id == check.enrollment)).method]
}

// Returns none if the check counts for nothing at that time.
fn Model.use_of(self, check: Passed, want: Want, time: Int) -> Use? {
  (way, age) = (try @way_behind(check), time - check.at)
  if way.worth(age) == 0 or (want.is_urgent and age >= 150) { return none }
  Use {
    id: check.enrollment,
    device: check.device,
    kind: way.kind,
    strength: way.strength,
    worth: way.worth(age),
    cost: 0,
    check,
  }
}

// The latest of these checks on the session's own device, and the latest on any other.
fn Session.latest_of(self, checks: [Passed]) -> List<Passed> {
  [true, false].filter_map(is_own => {
    copy try checks.last_where(check => (check.device == @device) == is_own)
  })
}

fn Session.checks_of(self, enrollment: Str) -> List<Passed> {
  @latest_of(@passed.filter(check => check.enrollment == enrollment and not check.is_replaced))
}

fn Session.confirmations_of(self, enrollment: Str, question: Str) -> List<Passed> {
  @latest_of(@passed.filter(check => check.enrollment == enrollment and check.confirms == question))
}

// A question can count each enrollment's latest checks, its latest confirmations, or a new check.
fn Model.uses(self, session: Session, question: Question) -> List<Use> {
  var uses = List<Use>()
  for Enrolled { id, user, method, device, .. } in @enrolled {
    if user != session.user { continue }
    Way { kind, strength, nuisance, .. } = @defined[method]
    uses.push(Use {
      id,
      device: device else session.device,
      kind,
      strength,
      worth: strength,
      cost: nuisance,
      check: none,
    })

    for check in session.checks_of(id) + session.confirmations_of(id, question.id) {
      uses.push_unique(@use_of(check, question.want, @seconds) else continue)
    }
  }

  uses
}

fn Question.is_met_by(self, set: [Use]) -> Bool {
  is_confirmed = set.any(use => {
    (use.check is none or use.check?.confirms == @id)
      and use.strength >= (@want.confirmation_strength() else 0)
  })

  set.sum(use => use.worth) >= @want.strength
    and Set.of(set.map(use => copy use.kind)).size >= @want.kinds
    and (is_confirmed or not @want.needs_confirmation)
}

// Every set of independent uses that meets the demand, with none to spare.
fn sufficient_sets(uses: [Use], question: Question) -> List<List<Use>> {
  var sets: List<List<Use>> = [[]]
  for use in uses {
    apart = sets.filter(set => set.all(other => other.device != use.device and other.id != use.id))
    sets += apart.map(set => set + [use])
  }

  sets.filter(set => {
    question.is_met_by(set)
      and not set.any(spare => question.is_met_by(set.filter(use => use != spare)))
  })
}

fn effort(set: [Use]) -> (Int, Int) { (set.sum(use => use.cost), set.count(use => use.cost > 0)) }

// The enrollment and the device of each check that an answer asks for.
fn named_in(answer: Reply) -> List<(Text, Text)> {
  List.filled_by(answer.int_at("checks.size"), i => {
    (answer.text_at("checks.{i}.enrollment"), answer.text_at("checks.{i}.device"))
  })
}

// The locks that keep a user from making a set's new checks.
fn Model.locks_on(self, set: [Use]) -> List<Lock> {
  @enrolled
    .filter(row => set.any(use => use.id == row.id and use.check is none))
    .filter_map(row => row.lock)
}

fn Question.rules_out(self, use: Use) -> Bool {
  use.check is none and (@missing.devices.has(use.device) or @missing.enrollments.has(use.id))
}

// Compares the answer to a pending question with the model's, and notes a grant or a deny.
fn Model.judge(self, session: Session, edit question: Question, answer: Reply) {
  sufficient = sufficient_sets(@uses(session, question), question)
  if sufficient.is_empty() {
    expect answer.text_at("decision") == "deny"
    question.stage = :denied
    return
  }

  at_hand = sufficient.filter(set => not set.any(use => question.rules_out(use)))
  sets = at_hand.filter(set => @locks_on(set).is_empty())
  least = sets.map(set => effort(set)).min() else {
    // A set is free once the last of its locks has ended.
    free_from = at_hand.filter_map(set => @locks_on(set).map(lock => lock.until).max())
    expect retry_at(answer) == free_from.min()
    expect answer.text_at("elevation") == question.id and named_in(answer).is_empty()
    return
  }

  expect not answer.contains("retry_at")

  // Several sets may tie, so the server's has to be one of the easiest.
  easiest = sets.filter(set => effort(set) == least)
  expect answer.text_at("decision") == if least.0 == 0 { "allow" } else { "step_up" }
  expect easiest.any(set => {
    asks = set.filter(use => use.cost > 0).map(use => (copy use.id, copy use.device))
    asks.sorted() == named_in(answer).sorted()
  })

  if least.0 == 0 {
    bases = easiest.map(set => set.filter_map(use => copy use.check))
    question.stage = :granted(at: @seconds, bases: bases)
  }
}

fn Model.is_old_name(self, user: Str, device: Str) -> Bool {
  @old_names.any(((owner, name)) => owner == user and name == device)
}

fn Model.take_name(edit self, user: Str, device: Str) {
  @old_names.retain(((owner, name)) => owner != user or name != device)
}

fn Model.pass(edit self, at: Int, enrollment: Str, device: Str, key: Int, confirms: Text? = none) {
  place = @enrolled.find_where(row => row.id == enrollment) else panic("it's enrolled")
  row = copy @enrolled[place]
  reporter = @keys[key % 2]
  if not reporter.methods.has(methods[row.method]) {
    stale = Bank { ..@bank, verifier: reporter.client }
    expect stale.report(@sessions[at].id, enrollment, device, confirms).text_at("error")
      == "wrong_method"

    // A new key takes over, and what the old one has reported still counts.
    @keys.push(issue_key())
    @keys.swap(key % 2, @keys.size - 1)
  }

  Key { id, client, .. } = copy @keys[key % 2]
  reply = Bank { ..@bank, verifier: client }.report(@sessions[at].id, enrollment, device, confirms)
  if @is_old_name(row.user, device) {
    expect reply.text_at("error") == "wrong_device"
    return
  }

  if row.lock is not none {
    expect reply.text_at("error") == "locked"
    return
  }

  expect reply.status() == 204
  @enrolled[place].failures = 0
  @sessions[at].passed.push(Passed { enrollment, device, at: @seconds, key: id, confirms })
}

// Passes a check with any of the enrollments of the session's user, whether or not it was named.
fn Model.pass_any(edit self, at: Int, pick: Pick, on: Pick, key: Pick, confirms: Text? = none) {
  own = @enrolled.filter(row => row.user == @sessions[at].user)
  if own.is_empty() { return }
  row = own[pick % own.size]
  @pass(at, row.id, row.device else devices[on % 3], key, confirms)
}

// Fails a check with any of the enrollments of the session's user.
fn Model.guess(edit self, at: Int, pick: Pick, on: Pick, key: Pick) {
  own = @enrolled.filter(row => row.user == @sessions[at].user)
  if own.is_empty() { return }
  device = own[pick % own.size].device else devices[on % 3]
  is_old_name = @is_old_name(@sessions[at].user, device)
  edit row =
    @enrolled.first_where(row => row.id == own[pick % own.size].id) else panic("it's there")
  reporter = Bank { ..@bank, verifier: @keys[key % 2].client }
  reply = reporter.report_failure(@sessions[at].id, row.id, device)
  if not @keys[key % 2].methods.has(methods[row.method]) {
    expect reply.text_at("error") == "wrong_method"
  } else if is_old_name {
    expect reply.text_at("error") == "wrong_device"
  } else if row.lock is not none {
    expect reply.text_at("error") == "locked"
  } else {
    row.failures += 1
    if @defined[row.method].locks is some((limit, seconds)) and row.failures >= limit {
      expect reply.is_time_near("locked_until", Duration.from_seconds(seconds))
      until = tally_in(reply).locked_until else panic("it was just read")
      row.lock = Lock { ends: @seconds + seconds, until }
    }

    expect tally_in(reply) == row.tally()
  }
}

fn Enrolled.tally(self) -> Tally { Tally { failures: @failures, locked_until: @lock?.until } }

fn Enrolled.unlock(edit self) {
  @failures = 0
  @lock = none
}

fn Model.missing(self, lack: Lack) -> Missing {
  var missing = Missing {}
  if lack.device is some(pick) { missing.devices.push(devices[pick % 3]) }
  if lack.enrollment is some(pick) {
    missing.enrollments.push(@enrolled.get(pick % 6)?.id else "nobodys")
  }

  missing
}

fn define_demand(action: Str, want: Want) {
  demand = json.object()
    .put("strength", want.strength)
    .put("kinds", want.kinds)
    .put("needs_confirmation", want.needs_confirmation)
    .put("confirmation_strength", want.confirmation_strength())
    .put("max_age_seconds", if want.is_urgent { some(150) } else { none })
  define_action(action, demand.finish())
}

fn Model.act(edit self, at: Int, action: Str, want: Want, reaction: Reaction, lack: Lack? = none) {
  define_demand(action, want)
  session = copy @sessions[at].id
  missing = lack.map(said => @missing(said))
  answer = if missing is some(said) {
    @bank.ask_without(session, action, said)
  } else {
    @bank.ask(session, action)
  }

  id: Text = if answer.text_at("decision") == "deny" { "" } else { answer.text_at("elevation") }
  if id != "" { @make_room(session) }
  var question = Question {
    id,
    session,
    action,
    want,
    at: @seconds,
    missing: missing else Missing {},
  }

  @react(at, edit question, answer, reaction)
  if id != "" { @questions.push(question) }
}

// Where the session's unexpired questions are in `questions`, with the earliest asked first.
fn Model.kept_by(self, session: Str) -> List<Int> {
  List.filled_by(@questions.size, i => i).filter(i => {
    @questions[i].session == session and @ending(@questions[i]) is none
  })
}

fn Model.make_room(edit self, session: Str) {
  kept = @kept_by(session)
  if kept.size < 100 { return }
  at = kept.first_where(i => @questions[i].stage is :used(_)) else kept[0]
  @questions[at].stage = :crowded_out
}

// Judges an answer, passes some of the checks that it names, and judges the next answer.
fn Model.react(edit self, at: Int, edit question: Question, answer: Reply, reaction: Reaction) {
  @judge(@sessions[at], edit question, answer)
  named = named_in(answer)
  if named.is_empty() { return }

  match reaction {
    :passes_none => return
    :passes_one(which, confirms) => {
      (enrollment, device) = named[which % named.size]
      @pass(at, enrollment, device, which, if confirms { question.id } else { none })
    }
    :passes_all(repeats) => for key, (enrollment, device) in named {
      @pass(at, enrollment, device, key, question.id)
      if repeats { @pass(at, enrollment, device, key + 1) }  // This one confirms nothing.
    }
  }

  again = @bank.grant(question.id)
  @judge(@sessions[at], edit question, again)

  // Doing as one is asked is always enough.
  if reaction is :passes_all(_) { expect again.text_at("decision") == "allow" }
}

// Where the question's session is in `sessions`, or none if it has ended.
fn Model.seat_of(self, question: Question) -> Int? {
  @sessions.find_where(session => session.id == question.session)
}

// The error that any request about the question gets, once it or its session is over.
fn Model.ending(self, question: Question) -> Text? {
  is_live = match question.stage {
    :pending => @seconds - question.at < 600
    :denied | :crowded_out => false
    :granted(at, _) | :used(at) => @seconds - at < 60
  }

  if not is_live { return "no_elevation" }
  if @seat_of(question) is none { "no_session" } else { none }
}

// Whether checks that a question was granted on would still have done then, under today's policy.
fn Model.still_backs(self, basis: [Passed], question: Question, granted_at: Int) -> Bool {
  uses = basis.filter_map(check => @use_of(check, question.want, granted_at))
  uses.size == basis.size and question.is_met_by(uses)
}

// Compares what came of a request that needs a granted elevation. `success` is its good outcome.
fn Model.judge_use(self, edit question: Question, outcome: Str, success: Str) {
  match copy question.stage {
    :pending => expect outcome == "not_granted"
    :denied | :crowded_out => panic("that question has ended")
    :used(_) => expect outcome == "already_used"
    :granted(at, earlier) => {
      // The outcome has to follow from one of the sets, and rules out those that it doesn't.
      bases = earlier.filter(basis => {
        outcome == if @still_backs(basis, question, at) { success } else { "canceled" }
      })

      expect not bases.is_empty()
      question.stage = if outcome == "done" { :used(at) } else { :granted(at: at, bases: bases) }
    }
  }
}

fn Model.ask_again(edit self, edit question: Question, reaction: Reaction, lack: Lack? = none) {
  if lack is some(said) { question.missing = @missing(said) }
  reply = if lack is none {
    @bank.grant(question.id)
  } else {
    @bank.grant_without(question.id, question.missing)
  }

  outcome = reply.text_at(if reply.status() == 200 { "decision" } else { "error" })
  if @ending(question) is some(code) {
    expect outcome == code
  } else if question.stage is :pending {
    @react(@seat_of(question) else panic("it hasn't ended"), edit question, reply, reaction)
  } else {
    @judge_use(edit question, outcome, success: "allow")
  }
}

fn Model.redeem(self, edit question: Question, is_from_elsewhere: Bool) {
  other = @sessions.first_where(session => session.id != question.session) else panic("there are 3")
  session = if is_from_elsewhere { copy other.id } else { copy question.session }
  outcome = @bank.redeem(question.id, session, question.action)
  if @ending(question) is some(code) {
    expect outcome == code
  } else if is_from_elsewhere {
    expect outcome == "mismatch"
  } else {
    @judge_use(edit question, outcome, success: "done")
  }
}

// Takes a step about one of the last few questions, since older ones have mostly ended.
fn Model.revisit(edit self, pick: Pick, step: fn(edit Model, edit Question)) {
  if @questions.is_empty() { return }
  at = max(@questions.size - 1 - pick % 3, 0)
  var question = copy @questions[at]
  step(edit self, edit question)
  @questions[at] = question
}

// The standing checks that a session has, with the confirmations of its unexpired questions.
fn Model.held_by(self, session: Session) -> List<Passed> {
  @enrolled
    .flat_map(row => {
      session.checks_of(row.id)
        + @kept_by(session.id).flat_map(i => session.confirmations_of(row.id, @questions[i].id))
    })
    .filter(check => @way_behind(check) is not none)
}

// The standing checks that the session's unexpired grants may rest on.
fn Model.maybe_counted_in(self, session: Session) -> List<Passed> {
  var checks = List<Passed>()
  for i in @kept_by(session.id) {
    :granted(_, bases) = @questions[i].stage else continue
    for basis in bases {
      checks += basis.filter(check => @way_behind(check) is not none)
    }
  }

  checks
}

fn Model.methods_on(self, user: Str, device: Str) -> List<Int> {
  @enrolled.filter(row => row.user == user and row.device == device).map(row => row.method)
}

fn Model.rename(edit self, user: Str, from: Str, to: Str) {
  outcome = @bank.rename(user, from, to)
  own = @sessions.filter(session => session.user == user)
  is_in_use = not @methods_on(user, to).is_empty()
    or own.any(session => session.device == to or @held_by(session).any(held => held.device == to))

  if @methods_on(user, from).is_empty() {
    expect outcome == "not_found"
  } else if from == to {
    expect outcome == "done"
  } else if @methods_on(user, from).any(method => @methods_on(user, to).has(method)) {
    expect outcome == "already_enrolled"
  } else if is_in_use {
    expect outcome == "device_in_use"
  } else if outcome == "device_in_use" {
    expect own.any(session => @maybe_counted_in(session).any(check => check.device == to))
  } else {
    expect outcome == "done"
    @follow_rename(user, from, to)
  }
}

fn move_checks(edit checks: List<Passed>, from: Str, to: Str) {
  for edit check in checks {
    if check.device == from { check.device = to }
  }
}

fn Model.follow_rename(edit self, user: Str, from: Str, to: Str) {
  @old_names.push((user, from))
  @take_name(user, to)
  for edit row in @enrolled {
    if row.user == user and row.device == from { row.device = to }
  }

  for at, was in copy @sessions {
    if was.user != user { continue }

    // A check that was replaced doesn't come back if its device becomes the session's own.
    held = @held_by(was)
    edit session = @sessions[at]
    session.passed = was.passed.filter(check => held.has(check)).map(check => {
      Passed { ..check, is_replaced: not was.checks_of(check.enrollment).has(check) }
    })

    move_checks(edit session.passed, from, to)
    if session.device == from { session.device = to }

    for edit question in @questions {
      if question.session != was.id { continue }
      for edit device in question.missing.devices {
        if device == from { device = to }
      }

      if edit question.stage is :granted(_, bases) {
        for edit basis in bases { move_checks(edit basis, from, to) }
      }
    }
  }
}

fn Model.define(edit self, method: Int, way: Way) {
  define_method(
    methods[method],
    way.kind,
    way.strength,
    way.nuisance,
    Duration.from_seconds(way.life),
    way.locks.map(((limit, seconds)) => (limit, Duration.from_seconds(seconds))),
  )
  @defined[method] = way
}

fn issue_key() -> Key {
  issued = issue_verifier_key("verifier", methods)
  Key { id: issued.text_at("id"), client: holder_of(issued), methods }
}

fn open(bank: Bank, user: Str, device: Str) -> Session {
  Session { id: bank.open(user, device), user, device }
}

fn Model.take_step(edit self, number: Int, step: Step) {
  match step {
    :enroll(session, pick, on) => {
      user = copy @sessions[seat(session)].user
      (method, device) = (pick % 4, on.map(n => copy devices[n % 3]))
      own = @enrolled.filter(row => row.user == user)
      places = own.filter(row => row.method == method).map(row => copy row.device)
      if places.has(device) or places.has(none) or (device is none and not places.is_empty()) {
        body = json.object().put("method", methods[method]).put("device", device).finish()
        expect @bank.app.post("/users/{user}/enrollments", body).text_at("error")
          == "already_enrolled"
        return
      }

      if own.size == 8 { return }
      id = @bank.enroll(user, methods[method], device)
      @enrolled.push(Enrolled { id, user, method, device })
      if device is some(name) { @take_name(user, name) }
    }
    :unenroll(pick) => if not @enrolled.is_empty() {
      removed = @enrolled.remove(pick % @enrolled.size)
      expect @bank.app.delete("/users/{removed.user}/enrollments/{removed.id}").status() == 204
    }
    :remove_method(pick) => {
      expect admin().delete("/methods/{methods[pick % 4]}").status() == 204
      @define(pick % 4, ways[pick % 4])
      @enrolled.retain(row => row.method != pick % 4)
      for edit key in @keys { key.methods.retain(name => name != methods[pick % 4]) }
    }
    :edit_method(method, way) => @define(method % 4, ways[way % 4])
    :revoke_key(pick) => {
      at = pick % @keys.size
      expect admin().delete("/keys/{@keys[at].id}").status() == 204
      @keys[at] = issue_key()
    }
    :end_session(pick) => {
      Session { id, user, device, .. } = copy @sessions[pick % 3]
      expect @bank.app.delete("/sessions/{id}").status() == 204
      @sessions[pick % 3] = open(@bank, user, device)
    }
    :visit(session, on) => {
      (user, device) = (copy @sessions[seat(session)].user, device_names[on % 6])
      reply = @bank.try_to_open(user, device)
      if @is_old_name(user, device) {
        expect reply.text_at("error") == "wrong_device"
      } else {
        expect @bank.app.delete("/sessions/{reply.text_at("id")}").status() == 204
      }
    }
    :pass(session, pick, on, key) => @pass_any(seat(session), pick, on, key)
    :guess(session, pick, on, key, times) => for i in 0..=times % 6 {
      @guess(seat(session), (pick + i / 3) % 12, on, key)
    }
    :lift_lock(pick) => if not @enrolled.is_empty() {
      edit row = @enrolled[pick % @enrolled.size]
      expect @bank.lift_lock(row.user, row.id).status() == 204
      row.unlock()
    }
    :rename(session, from, to) => {
      user = copy @sessions[seat(session)].user
      listed = @enrolled.filter(row => row.user == user).filter_map(row => copy row.device)
      @rename(user, listed.get(from) else device_names[from % 6], device_names[to % 6])
    }
    :wait(minutes) => {
      wait(1m * minutes)
      @seconds += 60 * minutes
      for edit row in @enrolled {
        if row.lock is some(lock) and lock.ends <= @seconds { row.unlock() }
      }
    }
    :act(session, want, reaction, lack) =>
      @act(seat(session), "action-{number}", want, reaction, lack)
    :confirm(which, pick, on, key) => @revisit(which, (model, question) => {
      if question.stage is :pending and model.ending(question) is none {
        at = model.seat_of(question) else panic("it hasn't ended")
        model.pass_any(at, pick, on, key, question.id)
      }
    })
    :ask_again(which, reaction, lack) => {
      @revisit(which, (model, question) => model.ask_again(edit question, reaction, lack))
    }
    :edit_action(which, want) => @revisit(which, (_, question) => {
      define_demand(question.action, want)
      question.want = want
    })
    :redeem(which, is_from_elsewhere) => {
      @revisit(which, (model, question) => model.redeem(edit question, is_from_elsewhere))
    }
  }
}

// What each enrollment's latest checks in a session are worth, unless they have been canceled.
fn Model.worths(self, session: Session) -> List<Int> {
  @enrolled
    .flat_map(row => session.checks_of(row.id))
    .filter_map(check => (try @way_behind(check)).worth(@seconds - check.at))
}

// Two users with three sessions, and up to eight enrollments between them.
fn set_up_model(bank: Bank, first: [(Pick, Pick?)]) -> Model {
  var model = Model {
    bank,
    keys: [issue_key(), issue_key()],
    sessions: [open(bank, "ann", "laptop"), open(bank, "ann", "phone"), open(bank, "bo", "laptop")],
  }

  for method, way in ways { model.define(method, way) }
  for i, (method, device) in first {
    model.take_step(0, :enroll(session: if i < 5 { 0 } else { 3 }, method: method, device: device))
  }

  model
}

test "the server agrees with the model" (first: [(Pick, Pick?); 8], steps: [Step; 96]) {
  set_time_limit(120s)
  with_bank(bank => {
    var model = set_up_model(bank, first)
    began = Clock.now()
    for number, step in steps {
      model.take_step(number, step)
      session = model.sessions[number % 3]
      expect bank.worths(session.id).sorted() == model.worths(session).sorted()
      if model.enrolled.get(number % 6) is some(row) {
        expect bank.tally(row.user, row.id) == row.tally()
      }
    }

    expect Clock.now() - began < Duration.from_seconds(model.seconds + 10)
  })
}

// A question that's asked while the first session is nearly full.
type Crowder =
  | waits
  | is_granted
  | is_used
  | is_denied
  | is_blocked
  | is_elsewhere
  | uses_earlier(Pick)

fn Model.crowd(edit self, crowder: Crowder) {
  free = Want { strength: 0, kinds: 0, needs_confirmation: false, is_urgent: false }
  match crowder {
    :waits => @act(0, "hard", Want { ..free, needs_confirmation: true }, :passes_none)
    :is_granted => @act(0, "free", free, :passes_none)
    :is_used => {
      @act(0, "free", free, :passes_none)
      @revisit(0, (model, question) => model.redeem(edit question, false))
    }
    :is_denied => @act(0, "impossible", Want { ..free, kinds: 3 }, :passes_none)
    :is_blocked => {
      no_laptop = Lack { device: 0, enrollment: none }
      @act(0, "hard", Want { ..free, needs_confirmation: true }, :passes_none, no_laptop)
    }
    :is_elsewhere => @act(1, "free", free, :passes_none)
    :uses_earlier(pick) => if not @questions.is_empty() {
      at = pick * 9 % @questions.size
      var question = copy @questions[at]
      @ask_again(edit question, :passes_all(false))
      @redeem(edit question, false)
      @questions[at] = question
    }
  }
}

test "a crowded session agrees with the model" (
  early: [Crowder; 10],
  has_paused: Bool,
  late: [Crowder; 30],
) {
  set_time_limit(120s)
  with_bank(bank => {
    var model = set_up_model(bank, [(0, none)])
    for crowder in early { model.crowd(crowder) }
    for _ in 0..90 { model.crowd(:waits) }
    if has_paused { model.take_step(0, :wait(1)) }  // Those that were granted expire.
    for crowder in late { model.crowd(crowder) }

    for question in copy model.questions {
      expect bank.redeem(question.id, "elsewhere", question.action)
        == (model.ending(question) else "mismatch")
    }
  })
}
