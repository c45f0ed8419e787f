// The people and the shifts that most scenes start from.
import server/scenarios { TestClient }
import ../main { play }
import ./steps { approve_now, choose_zone, offer_hours, post_shift }
import ./users { invited }

// Mia is the manager.
pub data Team { mia: TestClient, ann: TestClient, bo: TestClient, cy: TestClient }

pub fn with_team(scene: fn(Team)) {
  play(() => {
    (mia, _) = invited("Mia", :manager)
    choose_zone(mia, "UTC")
    scene(Team { mia, ann: invited("Ann").0, bo: invited("Bo").0, cy: invited("Cy").0 })
  })
}

// Ann's shift from 9 to 17, for which Bo offers 9 to 14, and Cy 12 to 17.
pub fn Team.ready_shift(self) -> Text {
  id = post_shift(@ann, "Till", 9, 17)
  offer_hours(@bo, id, 9, 14)
  offer_hours(@cy, id, 12, 17)
  id
}

// Posts a shift, and has the helper approved for all of it.
pub fn cover_all(
  team: Team,
  owner: TestClient,
  helper: TestClient,
  job: Str,
  from: Int,
  until: Int,
) -> Text {
  id = post_shift(owner, job, from, until)
  offer_hours(helper, id, from, until)
  approve_now(team.mia, id)
  id
}
