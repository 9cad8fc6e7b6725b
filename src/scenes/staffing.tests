// A plain model of who may do what, as managers come and go. It shares no code with the server, and
// people.tests runs the two side by side.
import server/scenarios { TestClient }
import ./firm { Account, give_role, join, restart_with_manager }

pub type Job = lawyer | billing | no_access
pub type Candidate = boss | second | third
pub type Seat = Int where 0 <= it <= 3

// A `Seat` picks one of those who have an account by then.
pub type Event = restart(Candidate) | give(Seat, Seat, Job)
pub type Events = List<Event> where it.size <= 12

data Colleague { name: Text, account: Account, job: Job = :no_access, is_manager: Bool = true }

// They're in the order that they were made.
pub type Staffing { people: List<Colleague> }

pub fn Staffing.new() -> Staffing {
  boss = Colleague { name: "boss", account: restart_with_manager("boss") }
  ann = Colleague { name: "ann", account: join("ann"), is_manager: false }
  expect give_role(boss.account.client, ann.account.id, "no_access").status() == 200
  Staffing { people: [boss, ann] }
}

pub fn Staffing.act(edit self, event: Event) {
  match event {
    :restart(candidate) => {
      account = restart_with_manager(candidate.name)
      if not @people.any(person => person.name == candidate.name) {
        @people.push(Colleague { name: candidate.name, account })
      }
    }
    :give(giver, taker, job) => @give(giver % @people.size, taker % @people.size, job)
  }
}

fn Staffing.give(edit self, giver: Size, taker: Size, job: Job) {
  reply = give_role(@people[giver].account.client, @people[taker].account.id, job.name)
  is_removal = job == :no_access and giver != taker and @people[taker].is_manager
  if not @people[giver].is_manager or (is_removal and giver < taker) {
    expect reply.status() == 403
    return
  }

  expect reply.status() == 200
  @people[taker].job = job
  if is_removal { @people[taker].is_manager = false }
}

fn may_get(client: TestClient, path: Str) -> Bool {
  status = client.get(path).status()
  expect status == 200 or status == 403
  status == 200
}

// Everyone can do just what the list of people says, and someone is left to read it.
pub fn Staffing.expect_powers(self) {
  for person in @people {
    expect may_get(person.account.client, "/people") == person.is_manager
    expect may_get(person.account.client, "/entries") == (person.job == :billing)
    expect may_get(person.account.client, "/matters") == (person.job != :no_access)
  }

  manager = @people.first_where(person => person.is_manager) else panic("the firm has no manager")
  listed = manager.account.client.get("/people")
  expect listed.int_at("items.size") == @people.size
  for at, person in @people {
    expect listed.text_at("items.{at}.id") == person.account.id
    expect listed.text_at("items.{at}.role") == person.job.name
    expect listed.json_at("items.{at}.manager") == "{person.is_manager}"
  }
}
