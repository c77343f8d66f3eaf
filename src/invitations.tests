// Takes the real server through a drawn history of invitations, roles and disablings. Who's under
// People, and whose link works, have to match a plain model that's written from NOTES.md.
import random { Rng }
import server/scenarios
import ./account { signed_in }
import ./actions { restart }
import ./main { play }
import ./people { accept, id_of, send_invitation }
import ./roles { Role }

const names: List<Text> = ["ann", "bo", "cy", "dee", "eve"]

// `sender` is none once they've accepted, and `code` also once disabling them has ended it.
data PlainPerson {
  name: Text,
  role: Role,
  is_disabled: Bool = false,
  sender: Text? = none,
  code: Text? = none,
}

data Office {
  people: List<PlainPerson> = [PlainPerson { name: "admin", role: :admin }],
  ended_codes: List<Text> = [],
}

fn Office.remove(edit self, is_gone: fn(PlainPerson) -> Bool) {
  @ended_codes += @people.filter(is_gone).filter_map(person => person.code)
  @people.retain(person => not is_gone(person))
}

fn Office.invite(edit self, edit rng: Rng) {
  staff = @people.filter(it => it.role != :member and it.sender is none and not it.is_disabled)
  (sender, name) = (staff[rng.below(staff.size)], names[rng.below(names.size)])
  if @people.first_where(it => it.name == name) is some(earlier) {
    if earlier.sender is none or earlier.is_disabled { return }
    if earlier.role != :member and sender.role != :admin { return }
  }

  role: Role = if sender.role == :admin { Role.all[rng.below(3)] } else { :member }
  code = send_invitation(signed_in(sender.name), name, role)
  @remove(it => it.name == name)
  @people.push(PlainPerson { name, role, sender: sender.name, code })
}

// The first admin does these to anyone else, whether or not they've accepted.
fn Office.change_someone(edit self, edit rng: Rng) {
  if @people.size == 1 { return }
  (admin, i) = (signed_in("admin"), 1 + rng.below(@people.size - 1))
  was = copy @people[i]
  id = id_of(admin, was.name)
  match rng.below(8) {
    0 | 1 | 2 => if @people[i].code.take() is some(code) {
      accept(code)
      @people[i].sender = none
    }
    3 | 4 => {
      role = Role.all[rng.below(3)]
      admin.send(Server.people.set_role(id, role))
      @people[i].role = role
      if Int(role) < Int(was.role) { @remove(it => it.sender == was.name) }
    }
    5 | 6 => {
      admin.send(Server.people.set_disabled(id, not was.is_disabled))
      @people[i].is_disabled = not was.is_disabled
      if @people[i].code.take() is some(code) { @ended_codes.push(code) }
      if not was.is_disabled { @remove(it => it.sender == was.name) }
    }
    else => if was.sender is not none {
      admin.send(Server.people.withdraw(id))
      @remove(it => it.name == was.name)
    }
  }
}

fn Office.compare(self) {
  listed = signed_in("admin").send(Server.people.list())
  expect listed.map(it => (it.name, it.role.rank(), it.is_invited, it.is_disabled))[1..].sorted()
    == @people[1..]
      .map(it => (it.name, it.role.rank(), it.sender is not none, it.is_disabled))
      .sorted()
}

test "a link works unless it was replaced or withdrawn, or its sender disabled or demoted" (
  seed: u32,
) with scenarios {
  set_time_limit(3m)
  play(() => {
    var rng = random.new(seed), office = Office {}
    for (name, role) in [("ann", Role.admin), ("bo", Role.staff)] {
      accept(send_invitation(signed_in("admin"), name, role))
      office.people.push(PlainPerson { name, role })
    }

    for _ in 0..40 {
      if rng.below(5) < 2 { office.invite(edit rng) } else { office.change_someone(edit rng) }
      office.compare()
    }

    restart()
    for code in office.ended_codes { expect accept(code) fails e and e.code == "bad-link" }
    for code in office.people.filter_map(person => person.code) { accept(code) }
  })
}
