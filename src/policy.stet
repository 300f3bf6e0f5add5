// The routes by which administrators define sign-in methods, and say what each action demands.
import error
import format { Flat }
import json { Json }
import server/http { Request, Response }
import server/verbs { Verbs }
import ./access { Admin }
import ./names { Name }
import ./state { ApiKey, Definition, State, database }
import ./trust { Demand, Method }

pub fn add_routes(edit router: http.Router<Text>) {
  router.write("PUT /methods/:name", define_method)
  router.read("GET /methods", list_methods)
  router.write("DELETE /methods/:name", remove_method)

  // allow(mass-assignment): an administrator is meant to set every part of a demand.
  router.write("PUT /actions/:name", define_action)
  router.read("GET /actions", list_actions)
  router.write("DELETE /actions/:name", remove_action)
}

data NamedMethod is Json { name: Text, method: Flat<Method> }
data Methods is Json { methods: List<NamedMethod> }

fn define_method(admin: Admin, request: Request, name: Name, method: Method) -> Response {
  database.write(request, admin.caller, (state, tx) => {
    earlier = state.methods.get(name)
    state.methods.put(name, Definition { id: earlier?.id else state.unused_id(edit tx), method })
    http.json_of(if earlier is none { 201 } else { 200 }, NamedMethod {
      name,
      method: Flat(method),
    })
  })
}

fn list_methods(_: Admin, request: Request) -> Methods {
  database.read(request, state => {
    rows = state.methods.all().to_list()
    Methods { methods: rows.map(((name, row)) => NamedMethod { name, method: Flat(row.method) }) }
  })
}

fn remove_method(admin: Admin, request: Request, name: Name) -> Response {
  database.write(request, admin.caller, (state, _) => {
    definition = state.methods.get(name) else fail error.not_found()
    state.methods.remove(name)
    state.retire(definition.id)
    take_from_keys(edit state, name)
    http.empty(204)
  })
}

// Keys list methods by name, so one that kept this name could vouch for the next method to have it.
fn take_from_keys(edit state: State, method: Str) {
  claim every id: Text {
    if state.keys.row(id) is some(key) { not key.holder.verifies(method) }
  }

  claim every id: Text {
    loses_at_most(method, (old state).keys.row(id), state.keys.row(id))
  }

  ids = state.keys.all().keys()
  for done, id in ids {
    invariant every i in 0..done {
      if state.keys.row(ids[i]) is some(key) { not key.holder.verifies(method) }
    }

    invariant every other: Text {
      loses_at_most(method, (old state).keys.row(other), state.keys.row(other))
    }

    var key = state.keys.get(id) else panic("it was just listed")
    if key.holder is :verifier(methods) and key.holder.verifies(method) {
      key.holder = :verifier(methods.filter(name => name != method))
      state.keys.put(id, key)
    }
  }
}

spec fn loses_at_most(method: Str, earlier: ApiKey?, later: ApiKey?) -> Bool {
  earlier == later
    or (earlier?.holder is some(:verifier(had))
      and later?.holder is some(:verifier(has))
      and has == had.filter(name => name != method))
}

data NamedAction is Json { name: Text, demand: Flat<Demand> }
data Actions is Json { actions: List<NamedAction> }

fn define_action(admin: Admin, request: Request, name: Name, demand: Demand) -> Response {
  database.write(request, admin.caller, (state, _) => {
    status: u16 = if state.actions.has(name) { 200 } else { 201 }
    state.actions.put(name, demand)
    http.json_of(status, NamedAction { name, demand: Flat(demand) })
  })
}

fn list_actions(_: Admin, request: Request) -> Actions {
  database.read(request, state => {
    rows = state.actions.all().to_list()
    Actions { actions: rows.map(((name, demand)) => NamedAction { name, demand: Flat(demand) }) }
  })
}

fn remove_action(admin: Admin, request: Request, name: Name) -> Response {
  database.write(request, admin.caller, (state, _) => {
    if not state.actions.has(name) { fail error.not_found() }
    state.actions.remove(name)
    http.empty(204)
  })
}
