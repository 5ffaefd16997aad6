// Has people come, go and play in any order, and compares what each is shown with a plain model.
import server/scenarios { TestClient, kill, start, wait }
import ./account { signed_in }
import ./games { already_solved, dozen_in_three, pass_or_skip, take_turn }
import ./leaving { Cast, at_bos_turn }
import ./lobby { Progress }
import ./main { play }
import ./people { disable, enable, id_of }
import ./teams { move_to_team }
import ./review
import ./standings
import ./talk

with scenarios

type Person = ann | bo | cy | di

type Step =
  | leave(Person)
  | remove(Person)   // by the team's oldest member
  | disable(Person)  // and enable again, so that they can go on
  | join(Person, host: Person)
  | sit_down(Person)
  | weigh(Person)  // by whoever's turn it is in their game
  | end_turn(Person)
  | say(Person)
  | wait_six_minutes
  | restart

type Steps = List<Step> where it.size <= 24

// `listed` is everyone who has ever been in the order.
data ModelGame {
  order: List<Person> = [],
  listed: Set<Person> = Set(),
  weighers: List<Person> = [],
  writers: List<Person> = [],
  minutes_waited: Int = 0,
}

// `members` is in the order that they joined. `seated` is who may see their game just now.
data Model {
  members: List<(Person, Text)>,
  played_for: Map<Person, Text> = Map(),
  seated: Set<Person> = Set(),
  games: Map<Text, ModelGame> = Map(),
}

fn ModelGame.is_won(self) -> Bool { @weighers.size == dozen_in_three.size }

fn ModelGame.next_turn(edit self) {
  first = @order.remove(0)
  @order.push(first)
  @minutes_waited = 0
}

fn Model.team_of(self, person: Person) -> Text? { @members.first_where(it => it.0 == person)?.1 }

fn Model.teammates(self, team: Str) -> List<Person> {
  @members.filter(it => it.1 == team).map(it => it.0)
}

fn Model.game_of(self, person: Person) -> ModelGame? {
  if @seated.has(person) { @games[@played_for[person]] } else { none }
}

fn Model.leave(edit self, person: Person) {
  @members.retain(it => it.0 != person)
  @seated.swap_remove(person)
  edit game = @games.get(@played_for.get(person) else return) else return
  if game.order.first() == person { game.minutes_waited = 0 }
  game.order.retain(it => it != person)
}

fn Model.is_too_late(self, person: Person, team: Str) -> Bool {
  not @played_for.has(person) and @games.get(team)?.is_won() == true
}

fn Model.sit_down(edit self, person: Person, team: Str) {
  if @seated.has(person) or (@played_for.get(person) else team) != team { return }
  is_beginning = not @games.has(team)
  @seated.add(person)
  @played_for[person] = team
  edit game = @games.get_or_insert(team, ModelGame {})
  if game.order.is_empty() { game.minutes_waited = 0 }
  game.order.push(person)
  game.listed.add(person)
  if is_beginning {
    for teammate in @teammates(team) { @sit_down(teammate, team) }
  }
}

fn Model.weigh(edit self, team: Str) {
  edit game = @games[team]
  game.weighers.push(game.order[0])
  game.next_turn()
}

// Takes the step in the model and on the server. One that makes no sense just now is left out.
fn take_step(edit model: Model, edit clients: List<TestClient>, tray: Str, step: Step) {
  match step {
    :leave(person) => {
      clients[Int(person)].send(Server.teams.leave())
      model.leave(person)
    }
    :remove(person) => {
      oldest = model.teammates(model.team_of(person) else return)[0]
      if oldest == person { return }
      clients[Int(oldest)].send(Server.teams.remove(id_of(person.name)))
      model.leave(person)
    }
    :disable(person) => {
      disable(person.name)
      enable(person.name)
      clients[Int(person)] = signed_in(person.name)
      model.leave(person)
    }
    :join(person, host) => {
      team = model.team_of(host) else return
      if host == person { return }
      move_to_team(clients[Int(person)], clients[Int(host)])
      model.leave(person)
      model.members.push((person, team))
    }
    :sit_down(person) => {
      (team, sitting) = (model.team_of(person) else return, Server.games.sit_down(tray))
      if model.is_too_late(person, team) {
        expect clients[Int(person)].send(sitting) fails e and e.message == already_solved
        return
      }

      model.sit_down(person, team)
      clients[Int(person)].send(sitting)
    }
    :weigh(person) => {
      game = model.game_of(person) else return
      if game.is_won() { return }
      take_turn(clients[Int(game.order[0])], tray, dozen_in_three[game.weighers.size])
      model.weigh(copy model.played_for[person])
    }
    :end_turn(person) => {
      game = model.game_of(person) else return
      if game.is_won() or (game.order[0] != person and game.minutes_waited < 10) {
        expect pass_or_skip(clients[Int(person)], tray) fails _
        return
      }

      pass_or_skip(clients[Int(person)], tray)
      model.games[copy model.played_for[person]].next_turn()
    }
    :say(person) => {
      writing = Server.talk.say(tray, "Hello")
      if model.game_of(person)?.is_won() != false {
        expect clients[Int(person)].send(writing) fails e and e.kind is :forbidden | :invalid
        return
      }

      clients[Int(person)].send(writing)
      model.games[copy model.played_for[person]].writers.push(person)
    }
    :wait_six_minutes => {
      wait(6m)
      for _, edit game in model.games { game.minutes_waited += 6 }
    }
    :restart => {
      kill()
      start([])
    }
  }
}

fn names(people: [Person]) -> List<Text> { people.map(it => it.name) }

fn Model.progress(self, person: Person) -> Progress {
  if @game_of(person) is some(game) {
    if game.is_won() { return :solved(game.weighers.size) }
    return if game.order[0] == person { :my_turn } else { :waiting_for(game.order[0].name) }
  }

  if @played_for.get(person) is some(team) and @team_of(person) != team { return :played_for(team) }
  if @team_of(person) is some(team) and @games.has(team) { :begun_without_me } else { :not_begun }
}

fn compare(model: Model, person: Person, client: TestClient, tray: Str) {
  expect client.send(Server.lobby.open())[0].progress == model.progress(person)
  (seating, game) = (client.send(Server.games.mine(tray)), model.game_of(person))
  expect (client.send(Server.standings.of_tray(tray)) is not none) == (game?.is_won() == true)
  writers = if game is some(own) { names(own.writers) } else { [] }
  expect client.send(Server.talk.latest(tray)).map(it => it.author) == writers
  if game is some(expected) {
    expect seating is :seated(shown)
      and shown.players.map(it => it.name) == names(expected.order)
      and shown.review.weighers == names(expected.weighers)
      and (expected.is_won()
        or shown.may_skip == (expected.order[0] != person and expected.minutes_waited >= 10))
  } else if model.played_for.get(person) is some(team) {
    expect seating
      == if model.team_of(person) == team { :back_on_team(team) } else { :played_for(team) }
  } else if model.team_of(person) is some(team) {
    expect seating == if model.games.has(team) { :begun_without_me(team) } else { :not_begun(team) }
  } else {
    expect seating == :no_team
  }
}

test "however people come and go, each sees their own team's game and talk, and its turns go to members" (
  steps: Steps,
) {
  set_time_limit(5m)
  play(() => {
    Cast { ann, bo, cy, di, tray } = at_bos_turn()
    var clients: List<TestClient> = [ann, bo, cy, di]
    var model = Model { members: [(:ann, "Owls"), (:cy, "Foxes"), (:bo, "Owls"), (:di, "Owls")] }
    model.sit_down(:ann, "Owls")
    model.weigh("Owls")
    for step in steps {
      take_step(edit model, edit clients, tray, step)
      for person in Person.all { compare(model, person, clients[Int(person)], tray) }
    }

    wait(24h + 5s)
    standings = clients[0].send(Server.standings.of_tray(tray)) else panic("it has closed")
    expect standings.size == model.games.size
    for standing in standings {
      game = model.games[standing.team_name]
      expect standing.players == names(Person.all.filter(it => game.listed.has(it)))
      reviewed = clients[0].send(Server.review.of_team(tray, standing.team_id))
      expect reviewed.review.weighers == names(game.weighers)
    }
  })
}
