// The routes by which administrators define sign-in methods.
import format { Flat }
import json { Json }
import server/http { Request, Response }
import server/verbs { Verbs }
import ./access { Admin }
import ./names { Name }
import ./state { Definition, database }
import ./trust { Method }

pub fn add_routes(edit router: http.Router<Text>) {
  router.write("PUT /methods/:name", define_method)
}

data NamedMethod is Json { name: Text, method: Flat<Method> }

fn define_method(admin: Admin, request: Request, name: Name, method: Method) -> Response {
  database.write(request, admin.caller, (state, tx) => {
    earlier = state.methods.get(name)
    state.methods.put(name, Definition { id: earlier?.id else tx.new_id(), method })
    http.json_of(if earlier is none { 201 } else { 200 }, NamedMethod {
      name,
      method: Flat(method),
    })
  })
}
