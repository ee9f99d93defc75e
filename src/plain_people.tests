// Compares the server with a plain list of people, as staff invite, promote and disable each other.
import server/scenarios { Reply, checkpoint, kill, start }
import ./helpers/accounts { accepts, id_of, invite, mailed_code, signed_in }
import ./main { play }
import ./people
import ./roles { Role }

type Name = admin | lee | mo | cy | di | ed
type Deed = invite(Role) | set_role(Role) | disable | enable | delete

// `by` picks one of those who are staff by then, so that few actions are wasted.
type Action = act(by: u8, Deed, Name) | accept(Name) | restart
type Actions = List<Action> where it.size <= 12

data PlainPerson {
  role: Role,
  is_disabled: Bool = false,
  invited_by: Name? = none,  // It's none once they've accepted.
  link: Text? = none,
}

data PlainPeople { listed: Map<Name, PlainPerson> = Map(), links_sent: List<Text> = [] }

fn PlainPeople.could_invite(self, name: Name, role: Role) -> Bool {
  sender = @listed.get(name) else return false
  not sender.is_disabled
    and sender.invited_by is none
    and (sender.role, role) is (:admin, _) | (:moderator, :member)
}

fn PlainPeople.staff(self) -> List<Name> { Name.all.filter(name => @could_invite(name, :member)) }

fn PlainPeople.allows(self, by: Name, deed: Deed, name: Name) -> Bool {
  person = @listed.get(name) else return deed is :invite(role) and @could_invite(by, role)
  if by == name or not @could_invite(by, person.role) { return false }
  match deed {
    :invite(role) =>
      @could_invite(by, role) and person.invited_by is not none and not person.is_disabled
    :set_role(_) => @listed[by].role is :admin
    :disable | :enable => true
    :delete => person.invited_by is not none
  }
}

fn PlainPeople.apply(edit self, by: Name, deed: Deed, name: Name) {
  match deed {
    :invite(role) => @listed[name] = PlainPerson { role, invited_by: by }
    :set_role(role) => {
      edit person = @listed[name]
      if person.invited_by is not none and person.role != role { person.invited_by = by }
      person.role = role
    }
    :disable => @listed[name] = PlainPerson { ..@listed[name], is_disabled: true, link: none }
    :enable => @listed[name].is_disabled = false
    :delete => _ = @listed.swap_remove(name)
  }

  for other in Name.all {
    person = copy (@listed.get(other) else continue)
    if person.invited_by is some(sender) and not @could_invite(sender, person.role) {
      _ = @listed.swap_remove(other)
    }
  }
}

fn send(by: Name, deed: Deed, name: Name) -> Reply {
  staff = signed_in(by.name)
  match deed {
    :invite(role) =>
      staff.post_call(Server.people.invite(name.name, "{name.name}@example.com", role))
    :set_role(role) => staff.post_call(Server.people.set_role(id_of(staff, name.name), role))
    :disable => staff.post_call(Server.people.set_disabled(id_of(staff, name.name), true))
    :enable => staff.post_call(Server.people.set_disabled(id_of(staff, name.name), false))
    :delete => staff.post_call(Server.people.withdraw(id_of(staff, name.name)))
  }
}

fn PlainPeople.try_on_both(edit self, action: Action) {
  match action {
    :act(pick, deed, name) => {
      if deed is not :invite(_) and not @listed.has(name) { return }
      (by, since) = (@staff()[Int(pick) % @staff().size], checkpoint())
      status = send(by, deed, name).status()
      if not @allows(by, deed, name) {
        expect 400 <= status < 500
        return
      }

      expect status == 200
      @apply(by, deed, name)
      if deed is :invite(_) {
        link = mailed_code(name.name, since)
        @listed[name].link = link
        @links_sent.push(link)
      }
    }
    :accept(name) => {
      expect accepts(@listed.get(name)?.link else return)
      @listed[name] = PlainPerson { role: @listed[name].role }
    }
    :restart => {
      kill()
      start([])
    }
  }
}

fn PlainPeople.check_people_screen(self) {
  everyone = signed_in(@staff()[0].name).send(Server.people.list())
  expect everyone.size == @listed.size
  for name, person in @listed {
    shown =
      everyone.first_where(it => it.email == "{name.name}@example.com") else panic("not listed")
    expect (shown.role, shown.is_disabled) == (person.role, person.is_disabled)
    expect shown.is_invited == (person.invited_by is not none)
    expect shown.invited_by?.lower_ascii() == person.invited_by?.name
  }
}

// Lee is an admin who has invited Cy and Di, and Mo is a moderator who has invited Ed.
const opening: List<Action> = [
  :act(0, :invite(:admin), :lee), :accept(:lee), :act(0, :invite(:moderator), :mo), :accept(:mo),
  :act(1, :invite(:admin), :cy), :act(1, :invite(:member), :di), :act(2, :invite(:member), :ed),
]

test "an invitation lasts just as long as its sender could send it" (actions: Actions)
    with scenarios {
  set_time_limit(5m)
  play(() => {
    var plain = PlainPeople {}
    plain.listed[:admin] = PlainPerson { role: :admin }
    for action in opening + actions {
      plain.try_on_both(action)
      plain.check_people_screen()
    }

    for link in plain.links_sent {
      expect accepts(link) == plain.listed.any((_, person) => person.link == link)
    }
  })
}
