// People come and go at random, on two projects, while requests pass back and forth.
import server/scenarios { Checkpoint, TestClient, checkpoint, wait }
import ../share/turns { Action }
import ./contacts
import ./helpers/accounts { accept, invited, signed_in }
import ./helpers/asking { act, ask, ask_by, reply, thread }
import ./helpers/calendar { march, pass_nine }
import ./helpers/mailbox { inbox, mailed_code, not_running, warnings_to }
import ./helpers/set_up { two_weeks }
import ./main { play }
import ./overviews { Overview }
import ./people { Person }
import ./projects
import ./roles { Role }

type Who = cleo | otto | ivy | sam
type Index = Int where 0 <= it <= 1
type Number = Int where 1 <= it <= 2

type Event =
  | add(Who, project: Index)
  | remove(Who, project: Index)
  | disable(Who)
  | enable(Who)
  | change_sides(Who)
  | ivy_accepts
  | answer(Who, project: Index, number: Number)
  | hand_back(project: Index, number: Number)

type Office { admin: TestClient, project_ids: List<Text> }

// Cleo is on both projects, and so is Ivy, who hasn't accepted her invitation. Otto is on the
// second. Sam has stopped work twice on each.
fn Office.new() -> Office {
  (sam, _, _) = (invited("sam", :staff), invited("cleo"), invited("otto"))
  project_ids = List.filled_by(2, _ => sam.send(Server.projects.create(two_weeks())))
  office = Office { admin: signed_in("admin"), project_ids }
  for event in [Event.add(:cleo, 0), :add(:cleo, 1), :add(:otto, 1)] { office.apply(event) }
  for id in project_ids {
    sam.send(Server.contacts.add(id, "ivy", "ivy@example.com"))
    ask(sam, id, "Logo files")
    ask(sam, id, "Photos")
  }

  office
}

fn Office.person(self, who: Who) -> Person {
  @admin.send(Server.people.list()).first_where(it => it.name == who.name) else panic("not listed")
}

fn Office.apply(self, event: Event) {
  match event {
    :add(who, project) =>
      @admin.send(Server.contacts.add(@project_ids[project], who.name, @person(who).email))
    :remove(who, project) =>
      @admin.send(Server.contacts.remove(@project_ids[project], @person(who).id))
    :disable(who) => @admin.send(Server.people.set_disabled(@person(who).id, true))
    :enable(who) => @admin.send(Server.people.set_disabled(@person(who).id, false))
    :change_sides(who) => {
      role: Role = if @person(who).role == :client { :staff } else { :client }
      @admin.send(Server.people.set_role(@person(who).id, role))
    }
    :ivy_accepts => if @person(:ivy).is_invited and not @person(:ivy).is_disabled {
      wait(30s)
      since = checkpoint()
      @admin.send(Server.people.invite("ivy", "ivy@example.com", @person(:ivy).role))
      accept(mailed_code("ivy", since))
    }
    :answer(who, project, number) => if @can_sign_in(who) {
      reply(signed_in(who.name), @project_ids[project], number)
    }
    :hand_back(project, number) => {
      standing = @overview(project).open_requests[number - 1].standing
      action: Action = match standing.held_up_by() {
        some(:studio) => :reopen
        some(:client) => :resume_work
        none => :stop_work
      }

      act(@admin, @project_ids[project], number, action, message: "Why")
    }
  }
}

// The server may refuse an event, as it does one that would leave a project with no client.
fn Office.attempt(self, event: Event) {
  @apply(event) catch e {
    expect e.kind is :invalid | :forbidden | :not_found and event is not :disable(_) | :enable(_)
  }
}

fn Office.overview(self, project: Index) -> Overview {
  @admin.send(Server.overviews.one(@project_ids[project]))
}

fn Office.can_sign_in(self, who: Who) -> Bool {
  person = @person(who)
  not person.is_disabled and not person.is_invited
}

fn Office.is_enabled_on(self, who: Who, project: Index) -> Bool {
  person = @person(who)
  not person.is_disabled and @overview(project).contacts.any(it => it.id == person.id)
}

fn Office.can_answer(self, who: Who, project: Index) -> Bool {
  @can_sign_in(who) and @is_enabled_on(who, project)
}

fn Office.stoppages(self, project: Index) -> Int {
  @overview(project).open_requests.count(it => it.standing.held_up_by() == :client)
}

test "the client's clock runs only while one of them can answer, and doesn't stop sooner" (
  events: [Event; 12],
) with scenarios {
  set_time_limit(5m)
  play(() => {
    office = Office()
    for event in events {
      before = [office.stoppages(0), office.stoppages(1)]
      office.attempt(event)
      for project in 0..2 {
        if not Who.all.any(who => office.can_answer(who, project)) {
          expect office.stoppages(project) == 0
        } else if event is not :answer(_, _, _) | :hand_back(_, _) {
          expect office.stoppages(project) == before[project]
        }
      }
    }
  })
}

// ## Mail

// The links to the requests on which it's this person's turn.
fn Office.turns(self, who: Who) -> List<Text> {
  person = @person(who)
  var links = List<Text>()
  for project, id in @project_ids {
    for request in @overview(project).open_requests {
      is_theirs = if request.standing.stage == :asked {
        @is_enabled_on(who, project)
      } else {
        person.role == :staff and not person.is_disabled
      }

      if is_theirs { links.push(link(id, request.number)) }
    }
  }

  links
}

fn Office.answers(self) -> List<Text> {
  @admin.send(Server.overviews.under_way()).flat_map(project => {
    project.open_requests
      .filter(it => it.standing.stage == :answered)
      .map(it => link(project.id, it.number))
  })
}

fn link(project_id: Str, number: Int) -> Text {
  "https://app.example/projects/{project_id}#request-{number}"
}

fn links_mailed(name: Str, since: Checkpoint) -> List<Text> {
  inbox(name, since)
    .filter(mail => mail.code() is none)
    .filter(mail => not mail.text.starts_with(not_running))  // The last test here checks these.
    .map(mail => mail.link())
}

test "whoever gets a turn is mailed, however they came by it, and nobody else is" (
  events: [Event; 12],
) with scenarios {
  set_time_limit(5m)
  play(() => {
    office = Office()
    wait(30s)
    for event in events {
      (turns, answers, since) =
        (Who.all.map(who => office.turns(who)), office.answers(), checkpoint())
      office.attempt(event)
      wait(30s)
      for index, who in Who.all {
        (theirs, mailed) = (office.turns(who), links_mailed(who.name, since))
        expect mailed.all(it => theirs.has(it))
        if office.person(who).role == :client {
          expect theirs.all(it => turns[index].has(it) or mailed.has(it))
        }
      }

      // It's enough that one of the studio hears of an answer.
      mailed = links_mailed("admin", since) + Who.all.flat_map(who => links_mailed(who.name, since))
      expect office.answers().all(it => answers.has(it) or mailed.has(it))
    }
  })
}

// ## A clock that stops unnoticed

// The requests that run the client's clock, or will if they haven't been answered by their date.
fn Office.counted_on(self) -> List<(Index, Int)> {
  [Index(0), 1].flat_map(project => {
    @overview(project).open_requests
      .filter(it => it.standing.held_up_by() == :client or it.coming_stop is not none)
      .map(it => (project, it.number))
  })
}

// The staff who have taken a step for the studio in this request, or else all of them.
fn Office.staff_on(self, project: Index, number: Int) -> List<Text> {
  steps = thread(@admin, @project_ids[project], number).entries.filter(it => it.action != :answer)
  staff = @admin.send(Server.people.list())
    .filter(it => it.role != :client and not it.is_disabled and not it.is_invited)
    .map(it => it.name)
  involved = staff.filter(name => steps.any(step => step.author == name))
  if involved.is_empty() { staff } else { involved }
}

// After `steps`, exactly the staff on each request that has lost its clock are warned, once.
fn Office.check_warnings(self, is_by_hand: Bool, steps: fn()) {
  (before, since) = (@counted_on(), checkpoint())
  steps()
  wait(30s)
  after = @counted_on()
  lost = before.filter(it => not is_by_hand and not after.has(it))
  for person in @admin.send(Server.people.list()) {
    expected = lost
      .filter(((project, number)) => @staff_on(project, number).has(person.name))
      .map(((project, number)) => link(@project_ids[project], number))
    mailed = warnings_to(person.name, since).map(mail => mail.link())
    expect mailed.sorted() == expected.sorted()
  }
}

test "the studio is warned of each clock that it loses, unless that's by an answer or by hand" (
  before_date: [Event; 6],
  after_date: [Event; 3],
) with scenarios {
  set_time_limit(5m)
  play(() => {
    office = Office()
    for id in office.project_ids { ask_by(signed_in("sam"), id, march(2)) }
    for index, event in before_date[..] + after_date {
      if index == before_date.size { office.check_warnings(false, () => pass_nine(2)) }
      is_by_hand = event is :answer(_, _, _) | :hand_back(_, _)
      office.check_warnings(is_by_hand, () => office.attempt(event))
    }
  })
}
