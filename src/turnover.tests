// People come and go at random, on two projects, while requests pass back and forth.
import server/scenarios { TestClient }
import ../share/turns { Action }
import ./account { signed_in }
import ./contacts
import ./main { play }
import ./overviews { Overview }
import ./people { Person, id_of, invited }
import ./projects { two_weeks }
import ./requests { act, ask, reply }
import ./roles { Role }

type Who = cleo | otto | sam
type Index = Int where 0 <= it <= 1
type Number = Int where 1 <= it <= 2

type Event =
  | add(Who, project: Index)
  | remove(Who, project: Index)
  | disable(Who)
  | enable(Who)
  | change_sides(Who)
  | answer(Who, project: Index, number: Number)
  | hand_back(project: Index, number: Number)

type Office { admin: TestClient, project_ids: List<Text> }

// Cleo is on both projects and Otto is on the second. Sam has stopped work twice on each.
fn Office.new() -> Office {
  ((sam, _), _, _) = (invited("sam", :staff), invited("cleo"), invited("otto"))
  project_ids = List.filled_by(2, _ => sam.send(Server.projects.create(two_weeks())))
  office = Office { admin: signed_in("admin"), project_ids }
  for event in [Event.add(:cleo, 0), :add(:cleo, 1), :add(:otto, 1)] { office.apply(event) }
  for id in project_ids {
    ask(sam, id, "Logo files")
    ask(sam, id, "Photos")
  }

  office
}

fn Office.person(self, who: Who) -> Person {
  @admin.send(Server.people.list()).first_where(it => it.name == who.name) else panic("not listed")
}

fn Office.apply(self, event: Event) {
  match event {
    :add(who, project) =>
      @admin.send(Server.contacts.add(@project_ids[project], who.name, @person(who).email))
    :remove(who, project) =>
      @admin.send(Server.contacts.remove(@project_ids[project], @person(who).id))
    :disable(who) => @admin.send(Server.people.set_disabled(@person(who).id, true))
    :enable(who) => @admin.send(Server.people.set_disabled(@person(who).id, false))
    :change_sides(who) => {
      role: Role = if @person(who).role == :client { :staff } else { :client }
      @admin.send(Server.people.set_role(@person(who).id, role))
    }
    :answer(who, project, number) => if not @person(who).is_disabled {
      reply(signed_in(who.name), @project_ids[project], number)
    }
    :hand_back(project, number) => {
      standing = @overview(project).open_requests[number - 1].standing
      action: Action = match standing.held_up_by() {
        some(:studio) => :reopen
        some(:client) => :resume_work
        none => :stop_work
      }

      act(@admin, @project_ids[project], number, action, message: "Why")
    }
  }
}

// The server may refuse an event, as it does one that would leave a project with no client.
fn Office.attempt(self, event: Event) {
  @apply(event) catch e {
    expect e.kind is :invalid | :forbidden | :not_found and event is not :disable(_) | :enable(_)
  }
}

fn Office.overview(self, project: Index) -> Overview {
  @admin.send(Server.overviews.one(@project_ids[project]))
}

fn Office.can_answer(self, who: Who, project: Index) -> Bool {
  person = @person(who)
  not person.is_disabled and @overview(project).contacts.any(it => it.id == person.id)
}

fn Office.stoppages(self, project: Index) -> Int {
  @overview(project).open_requests.count(it => it.standing.held_up_by() == :client)
}

test "the client's clock runs only while one of them can answer, and doesn't stop sooner" (
  events: [Event; 12],
) with scenarios {
  set_time_limit(5m)
  play(() => {
    office = Office()
    for event in events {
      before = [office.stoppages(0), office.stoppages(1)]
      office.attempt(event)
      for project in 0..2 {
        if not Who.all.any(who => office.can_answer(who, project)) {
          expect office.stoppages(project) == 0
        } else if event is not :answer(_, _, _) | :hand_back(_, _) {
          expect office.stoppages(project) == before[project]
        }
      }
    }
  })
}
