// The office's routes for field tablets and their keys.
import error
import json { Json }
import server/account
import server/api_keys
import server/http { Created, Reply, Request, Response, Staff }
import server/members
import server/verbs { Verbs }
import ./names { Name }
import ./paging { Page, PageQuery }
import ./state { database, Device, Sequence }

pub fn add_routes(edit router: http.Router<Text>) {
  router.read("GET /devices", list)
  router.with(members.slow, group => group.write("POST /devices/:device/key", issue_key))
  router.write("DELETE /devices/:device/key", revoke_key)
}

// The library adds the key's text to this, as "key".
data IssuedKey is Json { device: Text }

// A key outlasts the session that made it, so an older session has to send the password too.
// A device has one key at most, or two tablets could share a name, and so their sequence numbers.
fn issue_key(caller: Staff<Text>, request: Request, device: Name) -> Response {
  name = names.canonical(device)
  api_keys.create(
    request,
    http.caller_of_staff(caller),
    account.password_if_sent(request),
    label: name,
    database,
    password_grace: 10m,
    (state, tx, _) => {
      if not state.devices.has(name) { state.devices.insert(name, Device { added_at: tx.now }) }
      Created(IssuedKey { device: name }).respond()
    },
    rights: :team(name),
    max_keys: 1,
  ) catch e {
    if e.client_code() != "too_many_keys" { fail e }

    // The library's message is about `max_keys`, which the office can't set.
    fail error.conflict(
      "this device already has a key, so revoke that one first",
      code: "too_many_keys",
    )
  }
}

// The device's uploads stay, and so its next key carries on with the same sequence numbers.
fn revoke_key(caller: Staff<Text>, request: Request, device: Name) -> Response {
  name = names.canonical(device)
  database.write(request, caller, (state, tx) => {
    if not state.devices.has(name) { fail error.not_found("there's no such device") }
    api_keys.revoke_team_keys(edit tx, name)
    http.empty(204)
  })
}

data DeviceView { device: Text, added_at: Moment, has_key: Bool, highest_sequence: Sequence? }
DeviceView is Json { writes_null = true }

fn list(_: Staff<Text>, query: PageQuery) -> Page<DeviceView> {
  (state, all_members) = (database.state(), database.members())
  page = state.devices.all().page(query.from, query.limit, (name, device) => DeviceView {
    device: name,
    added_at: device.added_at,
    has_key: not api_keys.list(all_members, :team(name)).is_empty(),
    highest_sequence: state.highest_sequence(name),
  })

  Page { items: page.items, next: page.next }
}
