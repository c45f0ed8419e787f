// A plain model of the board, for cover.tests. It goes minute by minute, and calls none of the code
// that it checks.

// Everyone has one shift that they may post, given in minutes past 9:00. These overlap, lie inside
// one another and meet end to start, and they're so short that a single minute often matters.
pub table Person | from: Int | until: Int {
  ann            | 1         | 9
  bo             | 6         | 12
  cy             | 3         | 5
  mia            | 9         | 14
}

pub type Standing = open | covered | off_the_board

// One minute of one person's time.
pub data Slot { person: Person, minute: Int }

pub data PlainShift {
  owner: Person,
  standing: Standing = :off_the_board,
  offered: Set<Slot> = Set(),
  approved: Set<Slot> = Set(),
}

pub data PlainBoard { shifts: List<PlainShift> = Person.all.map(owner => PlainShift { owner }) }

pub fn PlainBoard.can_work(self, owner: Person, slot: Slot) -> Bool {
  @shifts[Int(owner)].offered.has(slot) and not @shifts.any(shift => shift.needs(slot))
}

fn PlainShift.needs(self, slot: Slot) -> Bool {
  if @standing is not :open { return @approved.has(slot) }
  slot.person == @owner and @owner.from <= slot.minute < @owner.until
}

// Returns none if no relay is possible. This isn't greedy: for each minute in turn, it keeps the
// fewest handovers that could have put each person at work.
pub fn PlainBoard.fewest_handovers(self, owner: Person) -> Int? {
  var fewest = Person.all.map(person => (person, 0))
  for minute in owner.from..owner.until {
    free = Person.all.filter(person => @can_work(owner, Slot { person, minute }))
    fewest = free.filter_map(person => {
      counts = fewest.map(((last, count)) => if last == person { count } else { count + 1 })
      counts.min().map(count => (person, count))
    })
  }

  fewest.map(((_, count)) => count).min()
}

// The unbroken runs of minutes that someone has offered, each from its first to just past its last.
pub fn PlainShift.stretches(self, person: Person) -> List<(Int, Int)> {
  var found = List<(Int, Int)>(), start = 0
  for minute in @owner.from..=@owner.until {
    was_offered = @offered.has(Slot { person, minute: minute - 1 })
    is_offered = @offered.has(Slot { person, minute })
    if is_offered and not was_offered { start = minute }
    if was_offered and not is_offered { found.push((start, minute)) }
  }

  found
}

// ## Changes, each of which returns false if it should be refused

pub fn PlainShift.post(edit self) -> Bool {
  if @standing is not :off_the_board { return false }
  self = PlainShift { owner: @owner, standing: :open }
  true
}

pub fn PlainShift.offer(edit self, person: Person, from: Int, until: Int) -> Bool {
  if @standing is not :open or person == @owner or until > @owner.until { return false }
  size_before = @offered.size
  for minute in from..until { @offered.add(Slot { person, minute }) }
  @offered.size > size_before
}

pub fn PlainShift.withdraw(edit self, person: Person, from: Int, until: Int) -> Bool {
  if @standing is :off_the_board or not @stretches(person).has((from, until)) { return false }
  for minute in from..until {
    if @approved.has(Slot { person, minute }) { return false }
  }

  for minute in from..until { @offered.swap_remove(Slot { person, minute }) }
  true
}

pub fn PlainShift.turn_down(edit self, person: Person) -> Bool {
  if @standing is not :open { return false }
  @lose(person)
  true
}

pub fn PlainShift.reopen(edit self) -> Bool {
  if @standing is not :covered { return false }
  @standing = :open
  @approved = Set()
  true
}

pub fn PlainShift.take_off(edit self, person: Person) -> Bool {
  if @standing is not :open or (person != @owner and person is not :mia) { return false }
  @standing = :off_the_board
  true
}

pub fn PlainShift.lose(edit self, person: Person) {
  for minute in @owner.from..@owner.until {
    @offered.swap_remove(Slot { person, minute })
    if @approved.has(Slot { person, minute }) { _ = @reopen() }
  }
}
