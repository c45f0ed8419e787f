// Plays drawn steps on the real server and on the model in model.tests. They have to agree on which
// steps are refused, on the whole board after each one, and on what a manager is emailed.
import calls { CallError, Seen }
import time { TimeOfDay }
import server/scenarios { TestClient, checkpoint, wait }
import ../share/spans
import ./approvals
import ./board
import ./model { Person, PlainBoard, PlainShift, Slot }
import ./offers
import ./people
import ./shifts { NewShift, SeenHours }
import ./shown { SeenRelay, ShownShift }
import ./scenes/steps {
  cut_now, hours, move_now, new_shift, reopen_leg_now, reopen_now, seen_by, take_off,
}
import ./scenes/team { Team, with_team }
import ./scenes/users { id_of, signed_in }

type Offset = Int where 0 <= it <= 7
type Length = Int where 1 <= it <= 4
type Nudge = Int where -3 <= it <= 3

type Move =
  | offer(Offset, Offset)
  | offer_first(Offset)
  | many_short_offers([(Person, Offset, Length); 6])
  | fill_gap
  | withdraw(Offset)
  | approve
  | approve_from_old_screen(Offset)
  | approve_covered
  | move_handover(Offset, Nudge)
  | reopen
  | reopen_leg(Offset)
  | cut(Offset)
  | turn_down
  | take_off
  | post
  | disable

// `part` picks one of the owner's shifts, if theirs has been split. `person` is the helper, or
// whoever takes the shift off. Mia makes the manager's moves.
data Step { owner: Person, part: Offset, person: Person, move: Move }

data Player { client: TestClient, id: Text }

// `ready_relays` has each relay that has been shown as ready for this shift.
data Post { id: Text = "", ready_relays: List<SeenRelay> = [] }

// `posts` is in the same order as the model's shifts.
data Game {
  admin: TestClient,
  players: List<Player>,
  posts: List<Post> = Person.all.map(_ => Post {}),
  plain: PlainBoard = PlainBoard {},
}

fn minutes(from: Int, until: Int) -> Span {
  Span { start: hours(9, 10).start + from, end: hours(9, 10).start + until }
}

fn past_nine(minute: Int) -> TimeOfDay { TimeOfDay.of(9, minute, 0) else never }

// A broken rule or a panic doesn't count as a refusal.
fn is_accepted(send: fn() fails CallError) -> Bool {
  send() catch e {
    expect e.kind is :invalid | :forbidden or e.code == "changed_elsewhere"
    return false
  }

  true
}

fn Game.play(edit self, step: Step) {
  Step { owner, part, person, move } = step
  (before, since) = (copy @plain, checkpoint())
  owned = List.filled_by(@posts.size, at => at).filter(at => @plain.shifts[at].owner == owner)
  @make(move, pick(owned, part) else never, person)
  @check()

  wait(1s)
  var newly_ready = 0, new_clashes = 0
  for at, shift in @plain.shifts {
    is_old = at < before.shifts.size
    if not (is_old and before.is_ready(at)) and @plain.is_ready(at) { newly_ready += 1 }

    had_clash = is_old and before.shifts[at].standing is :open and before.clashes(at).size > 0
    if shift.standing is :open and not had_clash and @plain.clashes(at).size > 0 {
      new_clashes += 1
    }
  }

  // It's the admin who disables people. Approving the covered hours only moves a clash.
  emails = since.outgoing_calls("MAIL admin@example.com")
  expect emails.count(it => it.contains("Ready to approve")) == newly_ready
  expect emails.count(it => it.contains("Due in two places"))
    == (if move is :disable | :approve_covered { 0 } else { new_clashes })
}

fn Game.make(edit self, move: Move, at: Int, person: Person) {
  (client, mia) = (copy @players[Int(person)].client, copy @players[Int(Person.mia)].client)
  (shift, id) = (copy @plain.shifts[at], copy @posts[at].id)
  match move {
    :offer(a, b) => @offer(at, person, shift.from + min(a, b), shift.from + max(a, b) + 1)
    :offer_first(length) =>
      @offer(at, person, shift.from, min(shift.from + length + 1, shift.until))
    :many_short_offers(drawn) => for (helper, offset, length) in drawn {
      from = shift.from + offset % (shift.until - shift.from)
      @offer(at, helper, from, min(from + length, shift.until))
      @check()
    }
    :fill_gap => {
      gap = client.send(Server.board.one(id)).gaps.first() else return
      @offer(at, person, gap.start - hours(9, 10).start, gap.end - hours(9, 10).start)
    }
    :withdraw(choice) => {
      (from, until) = pick(shift.stretches(person), choice) else (shift.from, shift.until)
      expect is_accepted(() => client.send(Server.offers.withdraw(id, minutes(from, until))))
        == @plain.change(at, it => it.withdraw(person, from, until))
    }
    :approve => @approve(at, seen_by(mia, id))
    :approve_from_old_screen(choice) => {
      seen = pick(@posts[at].ready_relays, choice) else return
      @approve(at, seen)
    }
    :reopen => expect is_accepted(() => reopen_now(mia, id)) == @plain.change(at, it => it.reopen())
    :approve_covered => {
      seen = seen_by(mia, id)
      proposed = Set.of(@slots_of(seen.legs))
      expect is_accepted(() => mia.send(Server.approvals.approve_covered(Seen.of(seen))))
        == @plain.approve_covered(at, proposed)
    }
    :move_handover(choice, nudge) => {
      @check_leeways(at)
      leg = pick(seen_by(mia, id).legs.reversed(), choice) else return
      from = leg.span.start - hours(9, 10).start
      expect is_accepted(() => move_now(mia, id, leg.span.start, leg.span.start + nudge))
        == @plain.move_handover(at, from, from + nudge)
    }
    :reopen_leg(choice) => {
      leg = pick(seen_by(mia, id).legs, choice) else return
      expect is_accepted(() => { _ = reopen_leg_now(mia, id, leg.span.start) })
        == @plain.reopen_leg(at, leg.span.start - hours(9, 10).start)
    }
    :cut(offset) => {
      minute = @plain.now + offset
      expect is_accepted(() => { _ = cut_now(mia, id, hours(9, 10).start + minute) })
        == @plain.cut(at, minute)
    }
    :turn_down => @turn_down(at, person, shift)
    :take_off =>
      expect is_accepted(() => take_off(client, id)) == @plain.change(at, it => it.take_off(person))
    :post => @post(shift.owner)
    :disable => @disable_and_enable(person)
  }
}

fn pick<T: Copy>(choices: [T], choice: Offset) -> T? {
  if choices.is_empty() { none } else { choices[choice % choices.size] }
}

fn Game.post(edit self, owner: Person) {
  new = NewShift {
    ..new_shift("Till", 9, 10),
    starts: past_nine(owner.from),
    ends: past_nine(owner.until),
  }

  expect is_accepted(() => {
    @posts[Int(owner)].id = @players[Int(owner)].client.send(Server.shifts.post(new))
  }) == @plain.post(owner)
}

fn Game.offer(edit self, at: Int, person: Person, from: Int, until: Int) {
  press = Server.offers.add(@posts[at].id, minutes(from, until))
  expect is_accepted(() => @players[Int(person)].client.send(press))
    == @plain.change(at, it => it.offer(person, from, until))
}

// The model doesn't choose among the best relays, so this reads the one that `check` has passed.
fn Game.approve(edit self, at: Int, seen: SeenRelay) {
  mia = @players[Int(Person.mia)].client
  is_approvable = @plain.is_ready(at) and seen == seen_by(mia, @posts[at].id)
  expect is_accepted(() => mia.send(Server.approvals.approve(Seen.of(seen)))) == is_approvable
  if not is_approvable { return }

  @plain.shifts[at].standing = :covered
  @plain.shifts[at].approved = Set.of(@slots_of(seen.legs))
}

fn Game.turn_down(edit self, at: Int, person: Person, shown: PlainShift) {
  seen = Seen.of(SeenHours { id: @posts[at].id, span: minutes(shown.from, shown.until) })
  press = Server.approvals.turn_down(seen, @players[Int(person)].id)
  expect is_accepted(() => @players[Int(Person.mia)].client.send(press))
    == @plain.change(at, it => it.turn_down(person, shown))
}

fn Game.disable_and_enable(edit self, person: Person) {
  edit player = @players[Int(person)]
  for is_disabled in [true, false] {
    @admin.send(Server.people.set_disabled(player.id, is_disabled))
  }

  player.client = signed_in(person.name)
  @plain.lose(person)
}

fn Game.slots_of(self, legs: [Piece]) -> List<Slot> {
  var slots = List<Slot>()
  for leg in legs {
    person = Person.all.first_where(it => @players[Int(it)].id == leg.helper_id) else never
    for minute in leg.span.start..leg.span.end {
      slots.push(Slot { person, minute: minute - hours(9, 10).start })
    }
  }

  slots
}

fn Game.check(edit self) {
  board_now = @admin.send(Server.board.upcoming())
  for rest in @plain.shifts[@posts.size..] {
    found = board_now.first_where(it => {
      it.owner.id == @players[Int(rest.owner)].id and it.span == minutes(rest.from, rest.until)
    })

    @posts.push(Post { id: found?.id else never })
  }

  expect board_now.size
    == @plain.shifts.count(it => it.standing is not :off_the_board and @plain.now < it.until)
  for at, plain in @plain.shifts {
    if plain.standing is :off_the_board or plain.until <= @plain.now { continue }
    shift = board_now.first_where(it => it.id == @posts[at].id) else never
    expect shift.span == minutes(plain.from, plain.until)
    posted = minutes(plain.owner.from, plain.owner.until)
    expect shift.part_of == (if shift.span == posted { none } else { some(posted) })
    @check_relay(at, shift)
    @check_lanes(at, shift)

    warned = @slots_of(shift.clashes.map(it => Piece { helper_id: it.person.id, span: it.span }))
    expect Set.of(warned.filter(slot => slot.minute >= @plain.now)) == @plain.clashes(at)

    edit relays = @posts[at].ready_relays
    if shift.stage is :ready and not relays.has(shift.relay) { relays.push(shift.relay) }
  }
}

fn Game.check_relay(self, at: Int, shift: ShownShift) {
  (plain, slots) = (@plain.shifts[at], @slots_of(shift.relay.legs))
  if plain.standing is :open and plain.from <= @plain.now {
    expect shift.stage is :missed and slots.is_empty()
    return
  }

  for minute in plain.from..plain.until {
    in_gaps = shift.gaps.count(gap => gap.start <= hours(9, 10).start + minute < gap.end)
    expect slots.count(slot => slot.minute == minute) + in_gaps == 1
    expect in_gaps == 0
      or not Person.all.any(person => @plain.can_work(at, Slot { person, minute }))
  }

  if plain.standing is :covered {
    expect shift.stage is :covered
      and Set.of(slots) == plain.approved
      and shift.approved_by == "Mia"
    return
  }

  expect slots.all(slot => @plain.can_work(at, slot))
  match @plain.fewest_handovers(at) {
    some(fewest) => expect shift.stage is :ready and shift.legs.size == fewest + 1
    none => expect shift.stage is :needs_cover
  }
}

fn Game.check_lanes(self, at: Int, shift: ShownShift) {
  for person in Person.all {
    lane = shift.lanes.first_where(it => it.helper.id == @players[Int(person)].id)
    stretches = @plain.shifts[at].stretches(person)
    expect (lane?.offers else []) == stretches.map(((from, until)) => minutes(from, until))
  }
}

// A manager's page offers just the moves that the model would accept.
fn Game.check_leeways(self, at: Int) {
  (leeways, nine) = (@admin.send(Server.board.leeways(@posts[at].id)), hours(9, 10).start)
  for from in 0..16 {
    for to in 0..16 {
      var trial = copy @plain
      is_listed = leeways.any(it => it.at == nine + from and it.times.has(nine + to))
      expect trial.move_handover(at, from, to) == (is_listed and to != from)
    }
  }
}

fn Game.new(team: Team) -> Game {
  clients = [team.ann, team.bo, team.cy, team.mia]
  players = Person.all.map(it => Player { client: clients[Int(it)], id: id_of(team.mia, it.name) })
  var game = Game { admin: signed_in("admin"), players }
  for owner in Person.all { game.post(owner) }
  game
}

test "whatever people do, the server agrees with a plain model" (steps: [Step; 60]) with scenarios {
  set_time_limit(5m)
  with_team(team => {
    var game = Game(team)
    for step in steps { game.play(step) }
  })
}

// Drawn steps alone would seldom have a shift covered by the time that it starts.
fn Game.try_to_cover(edit self, owner: Person, short_offers: [(Person, Offset, Length); 6]) {
  step = Step { owner, part: 0, person: owner, move: :many_short_offers(short_offers) }
  @play(step)
  for person in Person.all[..] + Person.all { @play(Step { ..step, person, move: :fill_gap }) }
  @play(Step { ..step, move: :approve })
}

// Drawn offers would seldom leave a handover room to move, so Ann's shift has three that overlap.
// The other shifts come and go, which makes her helpers busy or frees them.
test "however handovers are moved, the server agrees with the model" (
  reach: [Length; 3],
  rounds: [(Step, [(Offset, Nudge); 5]); 6],
) with scenarios {
  set_time_limit(5m)
  with_team(team => {
    var game = Game(team)
    ann = Step { owner: :ann, part: 0, person: :mia, move: :approve }
    for owner in Person.all[1..] { game.play(Step { ..ann, owner, move: :take_off }) }
    game.offer(0, :bo, 1, 3 + reach[0])
    game.offer(0, :cy, reach[1], 8)
    game.offer(0, :mia, 4 + reach[2], 9)
    for (step, moves) in rounds {
      game.play(ann)
      game.play(Step { ..step, move: :post })
      for (choice, nudge) in moves {
        game.play(Step { ..ann, move: :move_handover(choice, nudge) })
      }

      game.play(step)
    }
  })
}

// A refusal of an offer that has been split up says so, and names each of the helper's legs.
fn Game.withdraw_late(edit self, person: Person, from: Int, until: Int) {
  press = Server.offers.withdraw(@posts[0].id, minutes(from, until))
  reply = @players[Int(person)].client.post_call(press)
  expect (reply.status() == 200) == @plain.change(0, it => it.withdraw(person, from, until))
  if until <= @plain.shifts[0].until { return }

  message = reply.text_at("message")
  expect message.contains("was split") and not message.contains("already")
  var named = Set<Int>()
  for word in message.words() {
    (start, some(end)) = word.cut_text("–") else continue
    for minute in (start[3..5].to_int() else never)..(end[3..5].to_int() else never) {
      named.add(minute)
    }
  }

  for minute in 0..16 {
    is_on = @plain.shifts.any(it => it.owner is :ann and it.approved.has(Slot { person, minute }))
    expect named.has(minute) == is_on
  }
}

// Everyone's page still shows Ann's shift as it was before the changes.
test "whatever a late turn-down or withdrawal crosses, the server agrees with the model" (
  short_offers: [(Person, Offset, Length); 6],
  leg: Offset,
  later: [Step; 3],
) with scenarios {
  set_time_limit(5m)
  with_team(team => {
    var game = Game(team)
    ann = Step { owner: :ann, part: 0, person: :mia, move: :many_short_offers(short_offers) }
    for owner in [Person.bo, Person.mia] { game.play(Step { ..ann, owner, move: :take_off }) }
    game.play(ann)

    shown = copy game.plain.shifts[0]
    for move in [Move.approve_covered, :approve, :reopen_leg(leg)][..1 + leg % 3] {
      game.play(Step { ..ann, move })
    }

    for step in later { game.play(Step { ..step, owner: :ann }) }
    for person in Person.all {
      for (from, until) in shown.stretches(person) { game.withdraw_late(person, from, until) }
      game.turn_down(0, person, shown)
      game.check()
    }
  })
}

type DropOut = cut(Offset) | reopen_leg(Offset) | disable

// What happens in one minute, during which someone drops out of the owner's shift.
data Round { owner: Person, person: Person, drop_out: DropOut, steps: [Step; 3] }

test "whatever people do while shifts are under way, the server agrees with the model" (
  short_offers: [[(Person, Offset, Length); 6]; 4],
  rounds: [Round; 14],
) with scenarios {
  set_time_limit(5m)
  with_team(team => {
    var game = Game(team)
    for owner in Person.all { game.try_to_cover(owner, short_offers[Int(owner)]) }
    for minute, Round { owner, person, drop_out, steps } in rounds {
      wait(spans.moment_of(hours(9, 10).start + minute) - Moment.from_ms(checkpoint().at))
      game.plain.now = minute
      move: Move = match drop_out {
        :cut(offset) => :cut(offset)
        :reopen_leg(choice) => :reopen_leg(choice)
        :disable => :disable
      }

      if minute > 1 { game.play(Step { owner, part: 0, person, move }) }
      for step in steps { game.play(step) }
      for approval in [Move.approve, Move.approve_covered] {
        game.play(Step { owner, part: 1, person, move: approval })
      }
    }
  })
}
