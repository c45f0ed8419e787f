// A plain model of the board, for cover.tests. It goes minute by minute, and calls none of the code
// that it checks.

// Everyone has one shift that they may post, given in minutes past 9:00. These overlap, lie inside
// one another and meet end to start, and they're so short that a single minute often matters.
pub table Person | from: Int | until: Int {
  ann            | 1         | 9
  bo             | 6         | 12
  cy             | 3         | 5
  mia            | 9         | 14
}

pub type Standing = open | covered | off_the_board

// One minute of one person's time.
pub data Slot { person: Person, minute: Int }

pub data PlainShift {
  owner: Person,
  from: Int,
  until: Int,
  standing: Standing = :off_the_board,
  offered: Set<Slot> = Set(),
  approved: Set<Slot> = Set(),
}

// Each person's own shift comes first, and then the later parts of those that were cut or split.
// `now` is the last minute that has begun.
pub data PlainBoard { shifts: List<PlainShift> = Person.all.map(unposted), now: Int = 0 }

fn unposted(owner: Person) -> PlainShift {
  PlainShift { owner, from: owner.from, until: owner.until }
}

pub fn PlainBoard.can_work(self, at: Int, slot: Slot) -> Bool {
  @shifts[at].offered.has(slot) and not @shifts.any(shift => shift.needs(slot))
}

fn PlainShift.needs(self, slot: Slot) -> Bool {
  if @standing is not :open { return @approved.has(slot) }
  slot.person == @owner and @from <= slot.minute < @until
}

// Returns none if no relay is possible. This isn't greedy: for each minute in turn, it keeps the
// fewest handovers that could have put each person at work.
pub fn PlainBoard.fewest_handovers(self, at: Int) -> Int? {
  var fewest = Person.all.map(person => (person, 0))
  for minute in @shifts[at].from..@shifts[at].until {
    free = Person.all.filter(person => @can_work(at, Slot { person, minute }))
    fewest = free.filter_map(person => {
      counts = fewest.map(((last, count)) => if last == person { count } else { count + 1 })
      counts.min().map(count => (person, count))
    })
  }

  fewest.map(((_, count)) => count).min()
}

pub fn PlainBoard.is_waiting(self, at: Int) -> Bool {
  @shifts[at].standing is :open and @now < @shifts[at].from
}

pub fn PlainBoard.is_ready(self, at: Int) -> Bool {
  @is_waiting(at) and @fewest_handovers(at) is not none
}

// The minutes of this shift, from now on, for which someone is also needed on another.
pub fn PlainBoard.clashes(self, at: Int) -> Set<Slot> {
  var found = Set<Slot>()
  for minute in @now..@shifts[at].until {
    for slot in Person.all.map(person => Slot { person, minute }) {
      if @shifts[at].needs(slot) and @shifts.count(it => it.needs(slot)) > 1 { found.add(slot) }
    }
  }

  found
}

// The unbroken runs of minutes that someone has offered, each from its first to just past its last.
pub fn PlainShift.stretches(self, person: Person) -> List<(Int, Int)> {
  var found = List<(Int, Int)>(), start = 0
  for minute in @from..=@until {
    was_offered = @offered.has(Slot { person, minute: minute - 1 })
    is_offered = @offered.has(Slot { person, minute })
    if is_offered and not was_offered { start = minute }
    if was_offered and not is_offered { found.push((start, minute)) }
  }

  found
}

// ## Changes, each of which returns false if it should be refused

// A shift's own changes, below, are all refused once it has started.
pub fn PlainBoard.change(edit self, at: Int, make: fn(edit PlainShift) -> Bool) -> Bool {
  @now < @shifts[at].from and make(edit @shifts[at])
}

pub fn PlainBoard.cut(edit self, at: Int, minute: Int) -> Bool {
  whole = copy @shifts[at]
  if whole.standing is not :covered or not (whole.from <= @now < minute < whole.until) {
    return false
  }

  var early = PlainShift { ..whole, until: minute, offered: Set(), approved: Set() }
  var rest = PlainShift { owner: whole.owner, from: minute, until: whole.until, standing: :open }
  for slot in whole.offered {
    if slot.minute < minute { early.offered.add(slot) } else { rest.offered.add(slot) }
  }

  for slot in whole.approved {
    if slot.minute < minute { early.approved.add(slot) }
  }

  @shifts[at] = early
  @shifts.push(rest)
  true
}

// The model doesn't choose among the best relays, so it's given the proposal.
pub fn PlainBoard.approve_covered(edit self, at: Int, proposed: Set<Slot>) -> Bool {
  if not @is_waiting(at) or @is_ready(at) or proposed.size == 0 { return false }
  @shifts[at].approved = proposed
  @split(at)
  true
}

pub fn PlainBoard.reopen_leg(edit self, at: Int, from: Int) -> Bool {
  edit shift = @shifts[at]
  person = Person.all.first_where(it => shift.approved.has(Slot { person: it, minute: from }))
    else return false
  if from <= @now or shift.approved.has(Slot { person, minute: from - 1 }) { return false }

  var slot = Slot { person, minute: from }
  while shift.approved.has(slot) {
    shift.approved.swap_remove(slot)
    shift.offered.swap_remove(slot)
    slot.minute += 1
  }

  @split(at)
  true
}

// The one who gains takes over each minute between the two times, and the other keeps the next.
pub fn PlainBoard.move_handover(edit self, at: Int, from: Int, to: Int) -> Bool {
  shift = copy @shifts[at]
  (some(giver), some(taker)) = (shift.worker_at(from - 1), shift.worker_at(from)) else return false
  if shift.from <= @now or giver == taker or to == from { return false }

  (gainer, loser, kept) = if from < to { (giver, taker, to) } else { (taker, giver, to - 1) }
  if shift.worker_at(kept) != loser { return false }
  for minute in min(from, to)..max(from, to) {
    is_free = @can_work(at, Slot { person: gainer, minute })
    if not is_free or shift.worker_at(minute) != loser { return false }
  }

  for minute in min(from, to)..max(from, to) {
    @shifts[at].approved.swap_remove(Slot { person: loser, minute })
    @shifts[at].approved.add(Slot { person: gainer, minute })
  }

  true
}

fn PlainShift.worker_at(self, minute: Int) -> Person? {
  Person.all.first_where(person => @approved.has(Slot { person, minute }))
}

// Begins a new part at each minute that's approved when the last wasn't, or the other way round.
fn PlainBoard.split(edit self, at: Int) {
  whole = copy @shifts[at]
  var parts = List<PlainShift>()
  for minute in whole.from..whole.until {
    slots = Person.all.map(person => Slot { person, minute })
    standing: Standing = if slots.any(it => whole.approved.has(it)) { :covered } else { :open }
    if parts.last()?.standing != standing {
      parts.push(PlainShift { owner: whole.owner, from: minute, until: minute, standing })
    }

    edit part = parts[parts.size - 1]
    part.until += 1
    for slot in slots {
      if whole.offered.has(slot) { part.offered.add(slot) }
      if whole.approved.has(slot) { part.approved.add(slot) }
    }
  }

  @shifts[at] = parts[0]
  @shifts.extend(parts[1..])
}

pub fn PlainBoard.post(edit self, owner: Person) -> Bool {
  if owner.from <= @now { return false }
  if @shifts.any(it => it.owner == owner and it.standing is not :off_the_board) { return false }
  @shifts[Int(owner)] = PlainShift { ..unposted(owner), standing: :open }
  true
}

pub fn PlainBoard.lose(edit self, person: Person) {
  for at, shift in copy @shifts {
    for minute in @now + 1..shift.until {
      is_on = shift.approved.has(Slot { person, minute })
      was_on = shift.approved.has(Slot { person, minute: minute - 1 })
      if is_on and not was_on and @cut(at, minute) { break }
    }
  }

  for edit shift in @shifts {
    if @now < shift.from { shift.lose(person) }
  }
}

pub fn PlainShift.offer(edit self, person: Person, from: Int, until: Int) -> Bool {
  if @standing is not :open or person == @owner or until > @until { return false }
  size_before = @offered.size
  for minute in from..until { @offered.add(Slot { person, minute }) }
  @offered.size > size_before
}

pub fn PlainShift.withdraw(edit self, person: Person, from: Int, until: Int) -> Bool {
  if @standing is :off_the_board or not @stretches(person).has((from, until)) { return false }
  for minute in from..until {
    if @approved.has(Slot { person, minute }) { return false }
  }

  for minute in from..until { @offered.swap_remove(Slot { person, minute }) }
  true
}

// `shown` is the shift as the manager's page had it.
pub fn PlainShift.turn_down(edit self, person: Person, shown: PlainShift) -> Bool {
  if @standing is not :open or (@from, @until) != (shown.from, shown.until) { return false }
  @lose(person)
  true
}

pub fn PlainShift.reopen(edit self) -> Bool {
  if @standing is not :covered { return false }
  @standing = :open
  @approved = Set()
  true
}

pub fn PlainShift.take_off(edit self, person: Person) -> Bool {
  if @standing is not :open or (person != @owner and person is not :mia) { return false }
  @standing = :off_the_board
  true
}

fn PlainShift.lose(edit self, person: Person) {
  for minute in @from..@until {
    @offered.swap_remove(Slot { person, minute })
    if @approved.has(Slot { person, minute }) { _ = @reopen() }
  }
}
