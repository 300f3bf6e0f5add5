// Ann and Bo have the same devices, and pass the same checks on them. Ann keeps renaming hers, and
// her callers may use any name that one has had. Bo's keep their names, so if her answers ever
// differ from his, one of her devices has counted as two, or two as one.
import server/scenarios
import ./scene { Bank, asked, with_bank }

with scenarios

type Pick = Int where 0 <= it <= 11

// `age` picks one of the device's names, counting back from the one that it has now.
type Step =
  | rename(device: Pick, to: Pick)
  | enroll(device: Pick, method: Pick)
  | open(device: Pick, age: Pick)
  | pass(enrollment: Pick, device: Pick, age: Pick)
  | type_password(device: Pick, age: Pick)

const new_names: List<Text> = ["phone", "laptop", "fob", "pixel", "blue"]
const methods: List<Text> = ["totp", "key", "face"]

// A physical device. Each of Ann's names stands for just one, and its present name comes first.
data Device { anns_names: List<Text>, bos_name: Text }

fn Device.name(self, age: Int = 0) -> Text { @anns_names[age % @anns_names.size] }

data Ids { ann: Text, bo: Text }
data Enrolled { ids: Ids, method: Text, device: Int? }

type Twins { bank: Bank, devices: List<Device>, enrolled: List<Enrolled>, sessions: Ids }

fn Twins.rename(edit self, at: Int, to: Text, unused_name: Text) {
  if @bank.rename("ann", @devices[at].name(), to) != "done" { return }

  // The name now means this device, so another that went by it needs a new one.
  for other, edit device in @devices {
    if other != at and device.name() == to { device.anns_names.insert(0, unused_name) }
    device.anns_names.retain(name => name != to)
  }

  @devices[at].anns_names.insert(0, to)
}

fn Twins.enroll(edit self, at: Int, method: Text) {
  if @enrolled.size == 8 or @enrolled.any(row => row.method == method and row.device == at) {
    return
  }

  ids = Ids {
    ann: @bank.enroll("ann", method, @devices[at].name()),
    bo: @bank.enroll("bo", method, @devices[at].bos_name),
  }

  @enrolled.push(Enrolled { ids, method, device: at })
}

// Here and in `pass`, an old name may be refused, and then Bo doesn't take the step either.
fn Twins.open(edit self, at: Int, age: Int) {
  device = copy @devices[at]
  reply = @bank.try_to_open("ann", device.name(age))
  if device.name(age) != device.name() and reply.status() == 409 { return }

  expect @bank.app.delete("/sessions/{@sessions.ann}").status() == 204
  @sessions = Ids { ann: reply.text_at("id"), bo: @bank.open("bo", device.bos_name) }
}

fn Twins.pass(self, row: Enrolled, at: Int, age: Int) {
  device = @devices[row.device else at]
  status = @bank.report(@sessions.ann, row.ids.ann, device.name(age)).status()
  if device.name(age) != device.name() and status == 409 { return }

  expect status == 204
  @bank.pass(@sessions.bo, row.ids.bo, device.bos_name)
}

fn Twins.compare(self, action: Str) {
  var expected = asked(@bank.ask(@sessions.bo, action))
  for device in @devices { expected = expected.replace(device.bos_name, device.name()) }
  expect asked(@bank.ask(@sessions.ann, action)) == expected
}

fn set_up_twins(bank: Bank) -> Twins {
  passwords = Ids { ann: bank.enroll("ann", "password"), bo: bank.enroll("bo", "password") }
  var twins = Twins {
    bank,
    devices: new_names[..3].map(name => Device { anns_names: [name], bos_name: "bos-{name}" }),
    enrolled: [Enrolled { ids: passwords, method: "password", device: none }],
    sessions: Ids { ann: bank.open("ann", "laptop"), bo: bank.open("bo", "bos-laptop") },
  }

  twins.enroll(0, "totp")
  twins
}

test "a user who renames her devices gets the same answers as one who doesn't" (steps: [Step; 40]) {
  set_time_limit(120s)
  with_bank(bank => {
    var twins = set_up_twins(bank)
    for number, step in steps {
      match step {
        :rename(device, to) => twins.rename(device % 3, new_names[to % 5], "unused-{number}")
        :enroll(device, method) => twins.enroll(device % 3, methods[method % 3])
        :open(device, age) => twins.open(device % 3, age)
        :pass(pick, device, age) => {
          twins.pass(twins.enrolled[pick % twins.enrolled.size], device % 3, age)
        }
        :type_password(device, age) => twins.pass(twins.enrolled[0], device % 3, age)
      }

      for action in ["show-card", "payee"] { twins.compare(action) }
    }
  })
}
