// Who is calling, and what they may do. A handler says which role it's for by its first parameter.
import codec
import error
import server/auth
import server/config
import server/http { SignedIn }
import server/saved_state { Tx }
import server/verbs { NoDatabase }
import ./state { Enrollment, State, database }

// `number` is the role as the server library carries it. No role includes another, so that an app
// can't vouch for its own users, and a verifier can't spend their trust.
pub table Role | number: Int {
  app          | 1
  verifier     | 2
  admin        | 3
}

// An administrator's id is their name in ADMIN_TOKENS, and anyone else's is the id of their key.
pub fn sign_in(request: http.SignInRequest, admins: config.Tokens) -> auth.SignIn<Text> {
  if auth.verify_token(request.bearer(), admins) is some(proof) {
    return auth.by_proof(proof, Role.admin.number)
  }

  auth.by_hash(request.bearer(), hash => {
    (id, key) = database.state().keys.find(it => it.hash, codec.hex(hash)) else return :unknown
    match key.holder {
      :app => :found(id, Role.app.number)
      :verifier(_) => :found(id, Role.verifier.number)
    }
  })
}

// Whether a change is being made by a caller with this role.
pub fn acts_as(tx: Tx, role: Role) -> Bool { tx.role == role.number }

pub fn may_report(state: State, caller_id: Str, enrollment: Enrollment) -> Bool {
  // The stored rules rely on this function too, so they wouldn't notice if it let anyone else in.
  claim result
    == (state.keys.row(caller_id)?.holder is some(:verifier(names))
      and any name in names { name == enrollment.method })

  state.keys.get(caller_id) is some(key) and key.holder.verifies(enrollment.method)
}

// Whether the caller's key has a method left, and so any reason to see what users are confirming.
pub fn may_see_intents(state: State, caller_id: Str) -> Bool {
  state.keys.get(caller_id) is some(key) and key.holder is :verifier(methods) and methods.size > 0
}

fn require_role(caller: SignedIn<Text>, role: Role) {
  if caller.role != role.number {
    fail error.forbidden("This needs the role {role}.", code: "wrong_role")
  }
}

pub check Admin { pub readonly caller: SignedIn<Text> }

pub Admin is verbs.Caller<Text> {
  checks = ["admin"]
  fn admit(take by: SignedIn<Text>, _given: (), edit _tx: NoDatabase) -> Admin {
    require_role(by, :admin)
    Admin { caller: by }
  }
}

pub check App { pub readonly caller: SignedIn<Text> }

pub App is verbs.Caller<Text> {
  checks = ["app"]
  fn admit(take by: SignedIn<Text>, _given: (), edit _tx: NoDatabase) -> App {
    require_role(by, :app)
    App { caller: by }
  }
}

pub check Verifier { pub readonly caller: SignedIn<Text> }

pub Verifier is verbs.Caller<Text> {
  checks = ["verifier"]
  fn admit(take by: SignedIn<Text>, _given: (), edit _tx: NoDatabase) -> Verifier {
    require_role(by, :verifier)
    Verifier { caller: by }
  }
}
