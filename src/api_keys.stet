// The routes by which administrators issue and revoke the keys of apps and verifiers.
import codec
import error
import json { Json }
import server/auth
import server/http { Request, Response }
import server/verbs { Verbs }
import ./access { Admin }
import ./names { Name }
import ./state { ApiKey, Holder, database }

pub fn add_routes(edit router: http.Router<Text>) {
  router.write("POST /keys", issue)
  router.read("GET /keys", list)
  router.write("DELETE /keys/:id", revoke)
}

type KeyRole = app | verifier
data NewKey is Json { name: Name, role: KeyRole, methods: List<Name> = [] }
data KeyReply is Json { id: Text, name: Text, role: KeyRole, methods: List<Name>? }
data KeysReply is Json { keys: List<KeyReply> }

fn reply_for(id: Str, key: ApiKey) -> KeyReply {
  match key.holder {
    :app => KeyReply { id, name: key.name, role: :app, methods: none }
    :verifier(methods) => KeyReply { id, name: key.name, role: :verifier, methods }
  }
}

fn issue(admin: Admin, request: Request, new: NewKey) -> Response {
  error.check(
    new.methods.is_empty() == (new.role is :app),
    "A verifier needs a list of methods, and an app can't have one.",
  )

  holder: Holder = if new.role is :app { :app } else { :verifier(new.methods) }
  token = auth.new_token()
  database.write(request, admin.caller, (state, tx) => {
    id = state.unused_id(edit tx)
    key = ApiKey { name: new.name, holder, hash: codec.hex(token.hash) }
    state.keys.insert(id, key)
    http.json_of(201, reply_for(id, key)).with_token("token", token)
  })
}

fn list(_: Admin, request: Request) -> KeysReply {
  database.read(request, state => {
    KeysReply { keys: state.keys.all().to_list().map(((id, key)) => reply_for(id, key)) }
  })
}

fn revoke(admin: Admin, request: Request, id: Str) -> Response {
  database.write(request, admin.caller, (state, _) => {
    if not state.keys.has(id) { fail error.not_found() }
    state.keys.remove(id)
    state.retire(id)
    http.empty(204)
  })
}
