// Who is calling, and what they may do. A handler says which role it's for by its first parameter.
import error
import server/auth
import server/config
import server/http { SignedIn }
import server/saved_state { Tx }
import server/verbs { NoDatabase }

// `number` is the role as the server library carries it.
pub table Role | number: Int {
  admin        | 3
}

pub fn sign_in(request: http.SignInRequest, admins: config.Tokens) -> auth.SignIn<Text> {
  auth.by_proof(auth.verify_token(request.bearer(), admins), Role.admin.number)
}

// Whether a change is being made by a caller with this role.
pub fn acts_as(tx: Tx, role: Role) -> Bool { tx.role == role.number }

fn require_role(caller: SignedIn<Text>, role: Role) {
  if caller.role != role.number {
    fail error.forbidden("This needs the role {role}.", code: "wrong_role")
  }
}

pub check Admin { pub readonly caller: SignedIn<Text> }

pub Admin is verbs.Caller<Text> {
  checks = ["admin"]
  fn admit(take by: SignedIn<Text>, _given: (), edit _tx: NoDatabase) -> Admin {
    require_role(by, :admin)
    Admin { caller: by }
  }
}
