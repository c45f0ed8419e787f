// What people do in a scene, and what they read back. A step that ends in `_now` acts on the shift
// as it stands, as a page that's up to date would.
import calls { Edit, Seen }
import test_tabs { BrowserTab }
import time { Date, TimeOfDay }
import server/scenarios { TestClient }
import ../../share/spans { Minute, Span, minute_of }
import ../approvals
import ../board
import ../offers
import ../shifts { NewShift, SeenHours }
import ../shown { SeenRelay, ShownShift, Stage }
import ../timesheet
import ../workplace

// ## Times

// A scene begins on Monday, March 1, just after 09:00, and its shifts are on the Tuesday.
const tuesday = Date { year: 2027, month: 3, day: 2 }

// An hour from 24 up is on Wednesday.
pub fn hours(from: Int, until: Int) -> Span {
  midnight = minute_of(tuesday.start_of_day())
  Span { start: midnight + from * 60, end: midnight + until * 60 }
}

pub fn hour(of_day: Int) -> Minute { hours(of_day, of_day + 1).start }

pub fn new_shift(job: Str, from: Int, until: Int) -> NewShift {
  NewShift { job, day: tuesday.plus_days(from / 24) else never, starts: at(from), ends: at(until) }
}

fn at(hour: Int) -> TimeOfDay { TimeOfDay.of(hour % 24, 0, 0) else never }

// ## Workers

pub fn post_shift(owner: TestClient, job: Str, from: Int, until: Int) -> Text {
  owner.send(Server.shifts.post(new_shift(job, from, until)))
}

pub fn fill_in(tab: BrowserTab, day: Str, starts: Str, ends: Str) {
  tab.type("Job", "Night desk")
  tab.type("Day", day)
  tab.type("Starts", starts)
  tab.type("Ends", ends)
}

pub fn take_off(client: TestClient, id: Text) {
  span = client.send(Server.board.one(id)).span
  client.send(Server.shifts.cancel(Seen.of(SeenHours { id, span })))
}

pub fn offer_hours(helper: TestClient, id: Text, from: Int, until: Int) {
  helper.send(Server.offers.add(id, hours(from, until)))
}

// ## Managers

pub fn choose_zone(manager: TestClient, name: Text) {
  saved = manager.send(Server.workplace.time_zone())
  _ = manager.send(Server.workplace.set_time_zone(Edit.of(saved, name)))
}

pub fn approve_seen(manager: TestClient, seen: SeenRelay) {
  manager.send(Server.approvals.approve(Seen.of(seen)))
}

pub fn approve_now(manager: TestClient, id: Text) { approve_seen(manager, seen_by(manager, id)) }

pub fn split_seen(manager: TestClient, seen: SeenRelay) {
  manager.send(Server.approvals.approve_covered(Seen.of(seen)))
}

pub fn split_now(manager: TestClient, id: Text) { split_seen(manager, seen_by(manager, id)) }

pub fn move_now(manager: TestClient, id: Text, from: Minute, to: Minute) {
  manager.send(Server.approvals.move_handover(Seen.of(seen_by(manager, id)), from, to))
}

pub fn reopen_now(manager: TestClient, id: Text) {
  manager.send(Server.approvals.reopen(Seen.of(seen_by(manager, id))))
}

pub fn reopen_leg_now(manager: TestClient, id: Text, from: Minute) -> Text {
  manager.send(Server.approvals.reopen_leg(Seen.of(seen_by(manager, id)), from))
}

pub fn cut_now(manager: TestClient, id: Text, from: Minute) -> Text {
  manager.send(Server.approvals.reopen_rest(Seen.of(seen_by(manager, id)), from))
}

pub fn turn_down_now(manager: TestClient, id: Text, helper_id: Text) {
  seen = Seen.of(SeenHours { id, span: seen_by(manager, id).span })
  manager.send(Server.approvals.turn_down(seen, helper_id))
}

// ## Reading back

pub fn seen_by(viewer: TestClient, id: Text) -> SeenRelay {
  viewer.send(Server.board.one(id)).relay
}

pub fn stage_now(viewer: TestClient, id: Text) -> Stage { viewer.send(Server.board.one(id)).stage }

// Each leg's helper and hours.
pub fn relay_of(viewer: TestClient, id: Text) -> List<(Text, Span)> {
  viewer.send(Server.board.one(id)).legs.map(leg => (leg.helper.name, leg.span))
}

pub fn offers_on(shift: ShownShift) -> List<(Text, Span)> {
  shift.lanes.flat_map(lane => lane.offers.map(span => (lane.helper.name, span)))
}

pub fn parts_seen_by(viewer: TestClient, id: Text) -> List<ShownShift> {
  viewer.send(Server.board.parts(id)).map(part => viewer.send(Server.board.one(part.id)))
}

pub fn stages_of(viewer: TestClient, id: Text) -> List<(Span, Stage)> {
  viewer.send(Server.board.parts(id)).map(part => (part.span, part.stage))
}

pub fn timesheet_of(reader: TestClient) -> List<(Text, Span)> {
  reader.send(Server.timesheet.of_month(none)).entries.map(entry => (entry.helper, entry.span))
}
