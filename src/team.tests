// The people and the shift that most scenes start from. A scene begins on Monday, March 1, just
// after 09:00, and its shifts are on the Tuesday.
import time { Date, TimeOfDay }
import server/scenarios { TestClient }
import ../share/spans { Span, minute_of }
import ./main { play }
import ./people { invited }
import ./shifts { NewShift }
import ./workplace { choose_zone }
import ./offers
import ./board

// Mia is the manager.
pub data Team { mia: TestClient, ann: TestClient, bo: TestClient, cy: TestClient }

pub fn with_team(scene: fn(Team)) {
  play(() => {
    (mia, _) = invited("Mia", :manager)
    choose_zone(mia, "UTC")
    scene(Team { mia, ann: invited("Ann").0, bo: invited("Bo").0, cy: invited("Cy").0 })
  })
}

const tuesday = Date { year: 2027, month: 3, day: 2 }

// An hour from 24 up is on Wednesday.
pub fn hours(from: Int, until: Int) -> Span {
  midnight = minute_of(tuesday.start_of_day())
  Span { start: midnight + from * 60, end: midnight + until * 60 }
}

pub fn new_shift(job: Str, from: Int, until: Int) -> NewShift {
  NewShift { job, day: tuesday.plus_days(from / 24) else never, starts: at(from), ends: at(until) }
}

fn at(hour: Int) -> TimeOfDay { TimeOfDay.of(hour % 24, 0, 0) else never }

pub fn post_shift(owner: TestClient, job: Str, from: Int, until: Int) -> Text {
  owner.send(Server.shifts.post(new_shift(job, from, until)))
}

pub fn offer_hours(helper: TestClient, id: Text, from: Int, until: Int) {
  helper.send(Server.offers.add(id, hours(from, until)))
}

// Each leg's helper and hours.
pub fn relay_of(viewer: TestClient, id: Text) -> List<(Text, Span)> {
  viewer.send(Server.board.one(id)).legs.map(leg => (leg.helper.name, leg.span))
}

// Ann's shift from 9 to 17, for which Bo offers 9 to 14, and Cy 12 to 17.
pub fn Team.ready_shift(self) -> Text {
  id = post_shift(@ann, "Till", 9, 17)
  offer_hours(@bo, id, 9, 14)
  offer_hours(@cy, id, 12, 17)
  id
}
