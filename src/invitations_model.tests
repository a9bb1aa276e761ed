// Plays random stories of invitations and names on the server and on a plain model of NOTES.md,
// which calls none of the server's code. With few names and addresses, they often clash.
import random
import server/scenarios { TestClient, checkpoint, wait }
import ./account { address_of, leader, mailed_code, set_name, signed_in }
import ./invitations { lets_in }
import ./main { play }
import ./papers { add_paper, set_authors }
import ./reviews { write_review }
import ./people

with scenarios

// Each row has the spellings of one name.
const spellings: List<List<Text>> = [["Bo", " bo", "BO "], ["Éva", "éVA"], ["Cy", "cy"]]
const mailboxes: List<Text> = ["one", "two", "three", "four", "five", "six", "seven"]

// `who` is a position in `Model.people`, and `name` and `mailbox` are positions in the lists above.
type Act =
  | invite(name: Int, mailbox: Int)
  | readdress(who: Int, mailbox: Int)
  | withdraw(who: Int)
  | let_back(who: Int)
  | mark_as_left(who: Int)
  | accept(who: Int)
  | rename(who: Int, name: Int)
  | make_author(who: Int)

data Person {
  name: Int,
  mailbox: Int,
  has_joined: Bool = false,
  is_out: Bool = false,
  was_author: Bool = false,
}

fn Person.has_name(self, name: Int) -> Bool {
  @name == name and (@has_joined or not @is_out or @was_author)
}

data Model { people: List<Person> = [] }

fn Model.owner_of(self, mailbox: Int) -> Int? { @people.find_where(it => it.mailbox == mailbox) }

fn Model.is_free(self, name: Int, who: Int?) -> Bool {
  every other in 0..@people.size { other == who or not @people[other].has_name(name) }
}

fn Model.allows(self, act: Act) -> Bool {
  match act {
    :invite(name, mailbox) => @is_free(name, @owner_of(mailbox))
      and not @people.any(it => it.mailbox == mailbox and it.has_joined)
      and not @people.any(it => it.mailbox == mailbox and it.was_author and it.name != name)
    :readdress(who, mailbox) => not @people[who].has_joined
      and (@owner_of(mailbox) else who) == who
      and @is_free(@people[who].name, who)
    :withdraw(who) => not @people[who].has_joined
    :let_back(who) => @is_free(@people[who].name, who)
    :rename(who, name) => @is_free(name, who)
    :make_author(who) => @people[who].has_joined or not @people[who].is_out
    :mark_as_left(_) | :accept(_) => true
  }
}

fn Model.apply(edit self, act: Act) {
  match act {
    :invite(name, mailbox) => if @owner_of(mailbox) is some(who) {
      @people[who] = Person { ..@people[who], name, is_out: false }
    } else {
      @people.push(Person { name, mailbox })
    }
    :readdress(who, mailbox) => @people[who] = Person { ..@people[who], mailbox, is_out: false }
    :withdraw(who) | :mark_as_left(who) => @people[who].is_out = true
    :let_back(who) => @people[who].is_out = false
    :accept(who) => @people[who].has_joined = true
    :rename(who, name) => @people[who].name = name
    :make_author(who) => @people[who].was_author = true
  }
}

fn draw_act(edit rng: random.Rng, model: Model) -> Act {
  (name, mailbox) = (rng.below(spellings.size), rng.below(mailboxes.size))
  if model.people.is_empty() { return :invite(name, mailbox) }
  who = rng.below(model.people.size)
  person = model.people[who]
  match rng.below(30) {
    0 if not person.is_out and not person.has_joined => :accept(who)
    1 => :make_author(who)
    2..=3 => :mark_as_left(who)
    4..=6 => :let_back(who)
    7..=12 if person.has_joined and not person.is_out => :rename(who, name)
    7..=15 => :withdraw(who)
    16..=21 => :readdress(who, mailbox)
    else => :invite(name, mailbox)
  }
}

// ## The server's side

// The leader is an author of the one paper.
data Group { lena: TestClient, paper_id: Text, ids: List<Text> = [] }

fn Group.take_step(self, model: Model, act: Act, spelling: Int) {
  match act {
    :invite(name, mailbox) =>
      @lena.send(Server.people.invite(spelled(name, spelling), address_at(mailbox), :member))
    :readdress(who, mailbox) => @lena.send(Server.people.readdress(@ids[who], address_at(mailbox)))
    :withdraw(who) => @lena.send(Server.people.withdraw(@ids[who]))
    :let_back(who) => @lena.send(Server.people.set_has_left(@ids[who], false))
    :mark_as_left(who) => @lena.send(Server.people.set_has_left(@ids[who], true))
    :accept(who) => {
      // Someone who was let back in has no link, so each is sent a new one at their own address.
      (mailbox, since) = (model.people[who].mailbox, checkpoint())
      @lena.send(Server.people.readdress(@ids[who], address_at(mailbox)))
      wait(1s)
      expect lets_in(mailed_code(mailboxes[mailbox], since))
    }
    :rename(who, name) =>
      set_name(signed_in(mailboxes[model.people[who].mailbox]), spelled(name, spelling))
    :make_author(who) => {
      // Putting them on and taking them off again leaves them a former author.
      set_authors(@lena, @paper_id, [@lena], other_ids: [@ids[who]])
      set_authors(@lena, @paper_id, [@lena])
    }
  }
}

fn spelled(name: Int, spelling: Int) -> Text { spellings[name][spelling % spellings[name].size] }

fn address_at(mailbox: Int) -> Text { address_of(mailboxes[mailbox]) }

fn Group.accepts(self, model: Model, act: Act, spelling: Int) -> Bool {
  @take_step(model, act, spelling) catch refusal {
    // Anything else, such as a 500 from a rule's guard, is a bug.
    expect refusal.kind is :invalid or refusal.code == "taken"
    return false
  }

  true
}

test "invitations and names agree with a plain model of the rules" (seed: u64) {
  set_time_limit(5m)
  play(() => {
    var group = Group { lena: leader(), paper_id: add_paper(leader(), "Tin") }
    var model = Model {}, rng = random.new(seed)
    for count in 0..80 {
      act = draw_act(edit rng, model)
      expect (act, group.accepts(model, act, count)) == (act, model.allows(act))
      if model.allows(act) { model.apply(act) }

      accounts = group.lena.send(Server.people.list()).filter(it => it.may_change)
      for account in accounts {
        if not group.ids.has(account.id) { group.ids.push(account.id) }
      }

      listed = model.people.filter(it => it.has_joined or not it.is_out)
      expect accounts.map(it => copy it.email).sorted()
        == listed.map(it => address_at(it.mailbox)).sorted()

      name = rng.below(spellings.size)
      offered = model.people.filter(it => it.has_name(name) and not it.has_joined)
      expect group.lena.send(Server.people.invited_as(spelled(name, count))).map(it => it.email)
        == offered.map(it => address_at(it.mailbox))
    }

    // Wherever their invitations have been, just the authors are barred from reviewing.
    for who, person in copy model.people {
      if not model.allows(:let_back(who)) { continue }
      group.take_step(model, :let_back(who), 0)
      model.apply(:let_back(who))
      if not person.has_joined { group.take_step(model, :accept(who), 0) }
      member = signed_in(mailboxes[person.mailbox])
      if person.was_author {
        expect write_review(member, group.paper_id, []) fails e and e.kind is :forbidden
      } else {
        write_review(member, group.paper_id, [])
      }
    }
  })
}
