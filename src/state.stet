// What the server saves. rules.stet says how it may change. Rows are held in memory, and each
// change is synced to a log on disk before the reply is sent.
part rules
part split_rules
part split_rules_proofs
part valid_state

import unicode
import server/members
import server/private_rows { Private }
import server/saved_state
import server/store
import ../share/lines
import ../share/relay { Piece }
import ../share/spans { Minute, Span, minute_of }
import ./cover
import ./knock_on
import ./roles { Role }

// A form shows the message that follows each `where`. A saved name or job may have line breaks,
// which earlier releases let in.
pub type SavedName = Text
  where not it.is_blank() and it.char_count() <= 100, "Enter a name of up to 100 characters."

pub type SavedJob = Text
  where not it.is_blank() and it.char_count() <= 60, "Name the job, in up to 60 characters."

pub type UserName = SavedName where lines.is_one_line(it), "Enter a name that's on one line."
pub type Job = SavedJob where lines.is_one_line(it), "Name the job on one line."

pub type Note = Text where it.char_count() <= 500, "Keep this to 500 characters."

pub const longest_shift = 24 * 60

pub data Approval { legs: List<Piece>, manager_id: Text, at: Moment }

pub type Status = open | covered(Approval) | canceled

fn Status.legs(self) -> List<Piece> {
  if self is :covered(approval) { approval.legs } else { [] }
}

pub data Shift {
  owner_id: Text,
  job: SavedJob,
  note: Note,
  span: Span,
  zone: Text,                // the time zone that it was posted in
  offers: List<Piece> = [],  // oldest first
  status: Status = :open,

  // These two names were saved before there were splits, but a split sets them just as a cut does.
  cut_from: Text? = none,  // the shift that this part was taken from
  rest_id: Text? = none,   // the part that came next, when this one was last cut or split
}
  where span.end - span.start <= longest_shift
    and offers.all(offer => offer.helper_id != owner_id and span.contains(offer.span))
    and status.legs().all(leg => span.contains(leg.span))

pub fn Shift.has_started(self, now: Minute) -> Bool { @span.start <= now }

pub fn Shift.has_ended(self, now: Minute) -> Bool { @span.end <= now }

pub fn Shift.is_missed(self, now: Minute) -> Bool { @status is :open and @has_started(now) }

pub fn Shift.is_part(self) -> Bool { @cut_from is not none or @rest_id is not none }

// What to call it, so that words about one part aren't taken for the whole shift.
pub fn Shift.noun(self) -> Literal {
  if @is_part() { "part" } else { "shift" }
}

pub fn Shift.approval(self) -> Approval? {
  if @status is :covered(approval) { approval } else { none }
}

pub fn Shift.approved_legs(self) -> List<Piece> { @status.legs() }

// Who has to work this shift, and when. It stays with its owner until a relay is approved.
pub fn Shift.duties(self) -> List<Piece> {
  if @status is :open { [Piece { helper_id: @owner_id, span: @span }] } else { @approved_legs() }
}

pub fn Shift.has_duty_against(self, leg: Piece) -> Bool {
  @duties().any(duty => duty.clashes_with(leg))
}

// Everyone who has offered, in the order that they could begin.
pub fn Shift.helper_ids(self) -> List<Text> {
  claim every offer in @offers { result.has(offer.helper_id) }

  var ids = List<Text>()
  by_start = @offers.sorted_by(offer => offer.span.start)
  for done, offer in by_start {
    invariant every earlier in by_start[..done] { ids.has(earlier.helper_id) }

    if not ids.has(offer.helper_id) { ids.push(offer.helper_id) }
  }

  ids
}

// Removes the helper's offers. If the approved relay needs them, the shift is reopened.
pub fn Shift.without_helper(self, helper_id: Str) -> Shift {
  claim result.status is :open or result.status == @status
  claim if relay.are_apart(@offers) { relay.are_apart(result.offers) }
  claim every leg in result.approved_legs() {
    if relay.is_offered(leg, @offers) { relay.is_offered(leg, result.offers) }
  }

  offers = @offers.filter(offer => offer.helper_id != helper_id)
  is_needed = @approved_legs().any(leg => leg.helper_id == helper_id)
  Shift { ..self, offers, status: if is_needed { :open } else { @status } }
}

pub data ShiftIndexes {
  start: store.Index<Int>,
  covered_start: store.Index<Int>,
  cut_from: store.Index<Text>,
}

pub ShiftIndexes is store.Indexes<Text, Shift> {
  fn add_keys(edit self, _id: Text, shift: Shift) {
    @start.add(shift.span.start)
    if shift.status is :covered(_) { @covered_start.add(shift.span.start) }
    if shift.cut_from is some(whole_id) { @cut_from.add(whole_id) }
  }
}

pub data NameIndexes { namesakes: store.Index<Text> }

pub NameIndexes is store.Indexes<Text, SavedName> {
  fn add_keys(edit self, _id: Text, name: SavedName) { @namesakes.add(namesake_key(name)) }
}

// This ignores what follows a #, so that nobody can pass for "Bo #2" by typing that.
pub fn namesake_key(name: Str) -> Text {
  unicode.name_key(name.cut('#').0.words().list().join(" "))
}

pub data Reason { text: Note }

pub type State {
  // By user id. Show these to others by `account.name_of`, and not email addresses.
  pub names: store.Table<Text, SavedName, store.InMemory, NameIndexes> = store.Table(),
  pub shifts: store.Table<Text, Shift, store.InMemory, ShiftIndexes> = store.Table(),  // by id

  // Why a shift's owner can't make it, by the shift's id.
  pub reasons: store.Table<Text, Private<Reason>> = store.Table(),

  // When each person asked to be emailed about new shifts, by user id.
  pub subscribers: store.Table<Text, Moment> = store.Table(),

  // The workplace's time zone, such as "Europe/Berlin".
  pub zone: Text? = none,
}

pub State is store.Tables

// The shifts that end after `minute`, with their ids, in the order that they start. Those that were
// canceled are left out.
pub fn State.shifts_ending_after(self, minute: Minute) -> List<(Text, Shift)> {
  claim every found in result { @shifts.row(found.0) == found.1 }
  claim every id: Text {
    if @shifts.row(id) is some(shift) {
      result.has((id, shift)) == (minute < shift.span.end and shift.status is not :canceled)
    }
  }

  recent = @shifts.all_by(it => it.start).from(minute - longest_shift).to_list()
  recent.filter(((_, shift)) => shift.span.end > minute and shift.status is not :canceled)
}

// The shifts that share a minute with `span`, with their ids.
pub fn State.shifts_during(self, span: Span) -> List<(Text, Shift)> {
  claim every found in result { @shifts.row(found.0) == found.1 }
  claim every id: Text {
    if @shifts.row(id) is some(shift) and shift.span.overlaps(span) { result.has((id, shift)) }
  }

  near = @shifts.all_by(it => it.start).from(span.start - longest_shift).before(span.end)
  near.to_list().filter(((_, shift)) => shift.span.overlaps(span))
}

// The covered ones among those. This doesn't read the open ones, of which anyone can post many.
pub fn State.covered_during(self, span: Span) -> List<(Text, Shift)> {
  claim every found in result {
    @shifts.row(found.0) == found.1 and found.1.status is :covered(_)
  }

  claim every id: Text {
    if @shifts.row(id) is some(shift)
        and shift.status is :covered(_)
        and shift.span.overlaps(span) {
      result.has((id, shift))
    }
  }

  near = @shifts.all_by(it => it.covered_start).from(span.start - longest_shift).before(span.end)
  near.to_list().filter(((_, shift)) => shift.span.overlaps(span))
}

// The new parts that were made by cutting or splitting this shift, with their ids.
pub fn State.parts_taken_from(self, id: Text) -> List<(Text, Shift)> {
  claim every found in result { @shifts.row(found.0) == found.1 and found.1.cut_from == id }
  claim every key: Text {
    if @shifts.row(key) is some(shift) and shift.cut_from == id { result.has((key, shift)) }
  }

  @shifts.all_with_key(it => it.cut_from, id).to_list()
}

pub const database = saved_state.Database<State>.new()

// Users sign in with an email address that they've shown is theirs. Their session is in a cookie.
pub const store_options: saved_state.Options = saved_state.Options {
  members: members.Options {
    token_transport: :cookie,
    names: :confirmed_emails,
    // So that an admin who leaves can be removed by another.
    top_role: Role.admin.rank(),
  },
}
