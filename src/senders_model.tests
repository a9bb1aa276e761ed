// Plays random stories in which three people send invitations while they lead, and checks who gets
// in against a plain model of NOTES.md. Whoever tries has every link that was ever mailed to them.
import random
import server/scenarios { Checkpoint, anonymous, checkpoint, kill, start, wait }
import ./account { address_of, code_in, id_of, leader, signed_in }
import ./invitations { id_named, invited, lets_in }
import ./main { play }
import ./reset
import ./roles { Role }
import ./people

with scenarios

data Sender { name: Text, id: Text, is_leader: Bool = true, has_left: Bool = false }

fn Sender.leads(self) -> Bool { @is_leader and not @has_left }

// `sender` is a position in `Story.senders`, and is none once that person has stopped leading.
data Invitee {
  name: Text,
  id: Text,
  addresses: List<Text>,
  sender: Int?,
  is_withdrawn: Bool = false,
}

fn Invitee.address(self) -> Text { @addresses.last() else never }

data Story { since: Checkpoint, senders: List<Sender>, invitees: List<Invitee> = [] }

fn Story.invite(edit self, by: Int, name: Str, role: Role) {
  sender = signed_in(@senders[by].name)
  sender.send(Server.people.invite(name, address_of(name), role))
  id = id_named(sender, name)
  @invitees.push(Invitee { name, id, addresses: [address_of(name)], sender: by })
}

fn Story.change_sender(edit self, edit rng: random.Rng, by: Int) {
  (office, at) = (signed_in(@senders[by].name), (by + 1 + rng.below(2)) % 3)
  edit other = @senders[at]
  if other.has_left or (other.is_leader and rng.below(2) == 0) {
    other.has_left = not other.has_left
    office.send(Server.people.set_has_left(other.id, other.has_left))
  } else {
    other.is_leader = not other.is_leader
    office.send(Server.people.set_role(other.id, if other.is_leader { :leader } else { :member }))
  }

  for edit invitee in @invitees {
    if invitee.sender == at and not other.leads() { invitee.sender = none }
  }
}

fn Story.change_invitation(edit self, edit rng: random.Rng, by: Int, role: Role) {
  office = signed_in(@senders[by].name)
  edit invitee = @invitees[rng.below(@invitees.size)]
  match rng.below(8) {
    0..=2 => {
      if rng.below(2) == 0 { invitee.addresses.push("re.{invitee.address()}") }
      office.send(
        if rng.below(2) == 0 and invitee.addresses.size == 1 {
          Server.people.invite(invitee.name, invitee.address(), role)
        } else {
          Server.people.readdress(invitee.id, invitee.address())
        }
      )
      invitee.sender = by
      invitee.is_withdrawn = false
    }
    3 => {
      office.send(Server.people.withdraw(invitee.id))
      invitee.is_withdrawn = true
    }
    4..=5 if invitee.sender is none => {
      office.send(Server.people.set_has_left(invitee.id, false))
      invitee.is_withdrawn = false
    }
    else => office.send(Server.people.set_role(invitee.id, role))
  }
}

// They wait for any mail that was held up, and may ask for another link as if they'd lost theirs.
fn Story.try_to_get_in(edit self, edit rng: random.Rng) {
  (at, since_held) = (rng.below(@invitees.size), checkpoint())
  invitee = copy @invitees[at]
  scenarios.set_peer("smtp", :ok, optional: true)
  wait(20m)
  if rng.below(2) == 0 { anonymous().send(Server.reset.send_link(invitee.address())) }
  wait(1m)

  mails = invitee.addresses.flat_map(address => @since.outgoing_calls("MAIL {address}"))
  is_in = mails.any(mail => lets_in(code_in(mail)))
  expect (invitee.name, is_in)
    == (invitee.name, invitee.sender is not none and not invitee.is_withdrawn)
  if is_in {
    _ = @invitees.remove(at)
  } else {
    expect since_held.outgoing_calls("MAIL {invitee.address()}").is_empty()
  }
}

test "an invitation lets someone in just while whoever last sent it has gone on leading" (
  seed: u64,
) {
  set_time_limit(5m)
  play(() => {
    var rng = random.new(seed)
    var senders: List<Sender> = [Sender { name: "Lena", id: id_of(leader()) }]
    for name in ["Max", "Ann"] {
      senders.push(Sender { name, id: id_of(invited(name, :leader)) })
    }

    var story = Story { since: checkpoint(), senders }
    for count in 0..50 {
      leaders = [0, 1, 2].filter(at => story.senders[at].leads())
      (by, role) = (leaders[rng.below(leaders.size)], Role.all[rng.below(2)])
      match if story.invitees.is_empty() { 0 } else { rng.below(16) } {
        0..=2 => story.invite(by, "New{count}", role)
        3..=6 => story.change_sender(edit rng, by)
        7..=10 => story.change_invitation(edit rng, by, role)
        11..=12 => story.try_to_get_in(edit rng)
        13..=14 => scenarios.set_peer("smtp", :down, optional: true)
        else => {
          kill()
          start([])
        }
      }
    }

    for _ in 0..story.invitees.size { story.try_to_get_in(edit rng) }
  })
}
