// Plays generated changes to people's accounts on the server and on a plain model of NOTES.md.
import server/scenarios { Reply, TestClient, anonymous, checkpoint, kill, start, wait }
import ./main { play }
import ./people
import ./reset
import ./roles { Role }
import ./helpers/accounts { id_of, link_works, signed_in }
import ./helpers/inbox { mailed_code }

type Who = admin | ann | bo | cy | di | ed
type Action = invite(Role) | set_role(Role) | disable | enable | withdraw | accept
data Step { by: Who, action: Action, to: Who }

// `owner` is whom their invitation belongs to, until they accept it.
data Account { id: Text, role: Role, is_disabled: Bool = false, owner: Who? = none }

data Model {
  accounts: Map<Who, Account> = Map(),
  clients: Map<Who, TestClient> = Map(),
  links: Map<Who, Text> = Map(),  // the ones that should work
  mailed: List<Text> = [],        // every link so far
}

fn Who.email(self) -> Text { "{@name}@example.com" }

// Someone who can't sign in has no more say than a handler.
fn Model.power(self, who: Who) -> Role {
  found = @accounts.get(who) else return :handler
  if found.is_disabled or found.owner is not none { :handler } else { found.role }
}

fn Model.could_send(self, who: Who, role: Role) -> Bool {
  (@power(who), role) is (:admin, _) | (:coordinator, :handler)
}

fn Model.allows(self, step: Step) -> Bool {
  Step { by, action, to } = step
  target = @accounts.get(to) else return action is :invite(role) and @could_send(by, role)
  may_change = by != to and @could_send(by, target.role)
  match action {
    :invite(role) =>
      may_change and @could_send(by, role) and target.owner is not none and not target.is_disabled
    :set_role(_) => may_change and @power(by) is :admin
    :disable | :enable => may_change
    :withdraw => may_change and target.owner is not none
    :accept => @links.has(to)
  }
}

fn Model.send(self, step: Step) -> Reply {
  client = @clients.get(step.by) else anonymous()
  id = @accounts.get(step.to)?.id else "nobody"
  match step.action {
    :invite(role) => client.post_call(Server.people.invite("Pat", step.to.email(), role))
    :set_role(role) => client.post_call(Server.people.set_role(id, role))
    :disable => client.post_call(Server.people.set_disabled(id, true))
    :enable => client.post_call(Server.people.set_disabled(id, false))
    :withdraw => client.post_call(Server.people.withdraw(id))
    :accept =>
      anonymous().post_call(Server.reset.set_password(@links.get(step.to) else "", "a-password"))
  }
}

fn Model.take_step(edit self, step: Step) {
  (Step { by, action, to }, since) = (step, checkpoint())
  status = @send(step).status()
  if not @allows(step) {
    expect 400 <= status < 500
    return
  }

  expect status == 200
  if action is :invite(role) {
    @accounts[to] = Account { id: id_of(@clients[by], to.name), role, owner: by }
    @links[to] = mailed_code(to.name, since)
    @mailed.push(@links[to])
  }

  edit target = @accounts[to]
  match action {
    :invite(_) => {}
    :set_role(role) => {
      if target.owner is not none and role != target.role { target.owner = by }
      target.role = role
    }
    :disable => target.is_disabled = true
    :enable => target.is_disabled = false
    :accept => target.owner = none
    :withdraw => _ = @accounts.swap_remove(to)
  }

  // Whatever the step was, no invitation outlasts its owner's right to send it.
  for who in Who.all {
    if @accounts.get(who) is some(found) and found.owner is some(owner) {
      if not @could_send(owner, found.role) { _ = @accounts.swap_remove(who) }
    }
  }

  @links.retain((who, _) => {
    @accounts.get(who) is some(found) and found.owner is not none and not found.is_disabled
  })

  if action is :accept | :enable and @accounts[to].owner is none {
    @clients[to] = signed_in(to.name)
  }
}

fn Model.check_people(self) {
  viewer = Who.all.first_where(who => @power(who) is :admin) else panic("an admin is always left")
  shown = @clients[viewer].send(Server.people.list())
  expect shown.map(it => "{it.email} {it.role.name} {it.is_invited} {it.is_disabled}").sorted()
    == @accounts
      .map((who, it) => "{who.email()} {it.role.name} {it.owner is not none} {it.is_disabled}")
      .sorted()
}

fn Model.check_links(self) {
  for code in @mailed { expect link_works(code) == @links.values().has(code) }

  wait(11m)  // Nobody is mailed twice in ten minutes.
  since = checkpoint()
  for who in Who.all {
    if not @accounts.has(who) { anonymous().send(Server.reset.send_link(who.email())) }
  }

  wait(1m)
  expect since.outgoing_calls("MAIL").is_empty()
}

// Ann, an admin, has invited Cy and Di, and Bo, a coordinator, has invited Ed.
const opening: List<Step> = [
  Step { by: :admin, action: :invite(:admin), to: :ann },
  Step { by: :admin, action: :invite(:coordinator), to: :bo },
  Step { by: :ann, action: :accept, to: :ann },
  Step { by: :bo, action: :accept, to: :bo },
  Step { by: :ann, action: :invite(:admin), to: :cy },
  Step { by: :ann, action: :invite(:handler), to: :di },
  Step { by: :bo, action: :invite(:handler), to: :ed },
]

type Game = List<Step> where it.size <= 60

test "an invitation lasts just while its owner could send it, and nobody else is removed" (
  game: Game,
) with scenarios {
  set_time_limit(120s)
  play(() => {
    var model = Model {}
    model.clients[:admin] = signed_in("admin")
    model.accounts[:admin] = Account { id: id_of(model.clients[:admin], "admin"), role: :admin }
    for step in opening + game {
      // A step that's refused is sent again by someone who may, so that a game gets somewhere.
      was_allowed = model.allows(step)
      model.take_step(step)
      if not was_allowed
          and Who.all.first_where(by => model.allows(Step { ..step, by })) is some(by) {
        model.take_step(Step { ..step, by })
      }

      model.check_people()
    }

    kill()
    start([])
    model.check_people()
    model.check_links()
  })
}
