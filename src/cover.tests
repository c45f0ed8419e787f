// Plays drawn steps on the real server and on the model in model.tests. They have to agree on which
// steps are refused, and on the whole board after each one.
import calls { CallError, Seen }
import time { TimeOfDay }
import server/scenarios { TestClient }
import ./account { signed_in }
import ./approvals { reopen_now, seen_by }
import ./board
import ./model { Person, PlainBoard, Slot }
import ./offers
import ./people { id_of }
import ./shifts { NewShift }
import ./shown { SeenRelay, ShownShift }
import ./team { Team, hours, new_shift, with_team }

type Offset = Int where 0 <= it <= 7
type Length = Int where 1 <= it <= 4

type Move =
  | offer(Offset, Offset)
  | offer_first(Offset)
  | many_short_offers([(Person, Offset, Length); 6])
  | fill_gap
  | withdraw(Offset)
  | approve
  | approve_from_old_screen(Offset)
  | reopen
  | turn_down
  | take_off
  | post
  | disable

// `person` is the helper, or whoever takes the shift off. Mia makes the manager's moves.
data Step { owner: Person, person: Person, move: Move }

// `ready_relays` has each relay that has been shown as ready for this person's shift.
data Player {
  client: TestClient,
  id: Text,
  shift_id: Text = "",
  ready_relays: List<SeenRelay> = [],
}

data Game { admin: TestClient, players: List<Player>, plain: PlainBoard = PlainBoard {} }

fn minutes(from: Int, until: Int) -> Span {
  Span { start: hours(9, 10).start + from, end: hours(9, 10).start + until }
}

fn past_nine(minute: Int) -> TimeOfDay { TimeOfDay.of(9, minute, 0) else never }

// A broken rule or a panic doesn't count as a refusal.
fn is_accepted(send: fn() fails CallError) -> Bool {
  send() catch e {
    expect e.kind is :invalid | :forbidden or e.code == "changed_elsewhere"
    return false
  }

  true
}

fn Game.play(edit self, step: Step) {
  Step { owner, person, move } = step
  (client, mia) = (copy @players[Int(person)].client, copy @players[Int(Person.mia)].client)
  (at, id) = (Int(owner), copy @players[Int(owner)].shift_id)
  match move {
    :offer(a, b) => @offer(owner, person, owner.from + min(a, b), owner.from + max(a, b) + 1)
    :offer_first(length) =>
      @offer(owner, person, owner.from, min(owner.from + length + 1, owner.until))
    :many_short_offers(drawn) => for (helper, offset, length) in drawn {
      from = owner.from + offset % (owner.until - owner.from)
      @offer(owner, helper, from, min(from + length, owner.until))
      @check()
    }
    :fill_gap => {
      gap = client.send(Server.board.one(id)).gaps.first() else return
      @offer(owner, person, gap.start - hours(9, 10).start, gap.end - hours(9, 10).start)
    }
    :withdraw(choice) => {
      (from, until) =
        pick(@plain.shifts[at].stretches(person), choice) else (owner.from, owner.until)
      expect is_accepted(() => client.send(Server.offers.withdraw(id, minutes(from, until))))
        == @plain.shifts[at].withdraw(person, from, until)
    }
    :approve => @approve(owner, seen_by(mia, id))
    :approve_from_old_screen(choice) => {
      seen = pick(@players[at].ready_relays, choice) else return
      @approve(owner, seen)
    }
    :reopen => expect is_accepted(() => reopen_now(mia, id)) == @plain.shifts[at].reopen()
    :turn_down => {
      press = Server.approvals.turn_down(id, @players[Int(person)].id)
      expect is_accepted(() => mia.send(press)) == @plain.shifts[at].turn_down(person)
    }
    :take_off => expect is_accepted(() => client.send(Server.shifts.cancel(id)))
      == @plain.shifts[at].take_off(person)
    :post => @post(owner)
    :disable => @disable_and_enable(person)
  }
}

fn pick<T: Copy>(choices: [T], choice: Offset) -> T? {
  if choices.is_empty() { none } else { choices[choice % choices.size] }
}

fn Game.post(edit self, owner: Person) {
  edit player = @players[Int(owner)]
  new = NewShift {
    ..new_shift("Till", 9, 10),
    starts: past_nine(owner.from),
    ends: past_nine(owner.until),
  }

  expect is_accepted(() => {
    player.shift_id = player.client.send(Server.shifts.post(new))
  }) == @plain.shifts[Int(owner)].post()
}

fn Game.offer(edit self, owner: Person, person: Person, from: Int, until: Int) {
  press = Server.offers.add(@players[Int(owner)].shift_id, minutes(from, until))
  expect is_accepted(() => @players[Int(person)].client.send(press))
    == @plain.shifts[Int(owner)].offer(person, from, until)
}

// The model doesn't choose among the best relays, so this reads the one that `check` has passed.
fn Game.approve(edit self, owner: Person, seen: SeenRelay) {
  mia = @players[Int(Person.mia)].client
  is_approvable = @plain.shifts[Int(owner)].standing is :open
    and @plain.fewest_handovers(owner) is not none
    and seen == seen_by(mia, @players[Int(owner)].shift_id)
  expect is_accepted(() => mia.send(Server.approvals.approve(Seen.of(seen)))) == is_approvable
  if not is_approvable { return }

  @plain.shifts[Int(owner)].standing = :covered
  @plain.shifts[Int(owner)].approved = Set.of(@slots_of(seen.legs))
}

fn Game.disable_and_enable(edit self, person: Person) {
  edit player = @players[Int(person)]
  for is_disabled in [true, false] {
    @admin.send(Server.people.set_disabled(player.id, is_disabled))
  }

  player.client = signed_in(person.name)
  for edit shift in @plain.shifts { shift.lose(person) }
}

fn Game.slots_of(self, legs: [Piece]) -> List<Slot> {
  var slots = List<Slot>()
  for leg in legs {
    person = Person.all.first_where(it => @players[Int(it)].id == leg.helper_id) else never
    for minute in leg.span.start..leg.span.end {
      slots.push(Slot { person, minute: minute - hours(9, 10).start })
    }
  }

  slots
}

fn Game.check(edit self) {
  board_now = @admin.send(Server.board.upcoming())
  owners = Person.all.filter(owner => @plain.shifts[Int(owner)].standing is not :off_the_board)
  expect board_now.size == owners.size
  for owner in owners {
    shift = board_now.first_where(it => it.id == @players[Int(owner)].shift_id) else never
    @check_relay(owner, shift)
    @check_lanes(owner, shift)

    edit relays = @players[Int(owner)].ready_relays
    if shift.stage is :ready and not relays.has(shift.relay) { relays.push(shift.relay) }
  }
}

fn Game.check_relay(self, owner: Person, shift: ShownShift) {
  (plain, slots) = (@plain.shifts[Int(owner)], @slots_of(shift.relay.legs))
  for minute in owner.from..owner.until {
    in_gaps = shift.gaps.count(gap => gap.start <= hours(9, 10).start + minute < gap.end)
    expect slots.count(slot => slot.minute == minute) + in_gaps == 1
    expect in_gaps == 0
      or not Person.all.any(person => @plain.can_work(owner, Slot { person, minute }))
  }

  if plain.standing is :covered {
    expect shift.stage is :covered
      and Set.of(slots) == plain.approved
      and shift.approved_by == "Mia"
    return
  }

  expect slots.all(slot => @plain.can_work(owner, slot))
  match @plain.fewest_handovers(owner) {
    some(fewest) => expect shift.stage is :ready and shift.legs.size == fewest + 1
    none => expect shift.stage is :needs_cover
  }
}

fn Game.check_lanes(self, owner: Person, shift: ShownShift) {
  for person in Person.all {
    lane = shift.lanes.first_where(it => it.helper.id == @players[Int(person)].id)
    stretches = @plain.shifts[Int(owner)].stretches(person)
    expect (lane?.offers else []) == stretches.map(((from, until)) => minutes(from, until))
  }
}

fn Game.new(team: Team) -> Game {
  clients = [team.ann, team.bo, team.cy, team.mia]
  players = Person.all.map(it => Player { client: clients[Int(it)], id: id_of(team.mia, it.name) })
  var game = Game { admin: signed_in("admin"), players }
  for owner in Person.all { game.post(owner) }
  game
}

test "whatever people do, the server agrees with a plain model" (steps: [Step; 60]) with scenarios {
  set_time_limit(5m)
  with_team(team => {
    var game = Game(team)
    for step in steps {
      game.play(step)
      game.check()
    }
  })
}
