// The people that most scenes start from.
import server/scenarios { TestClient }
import ../main { play }
import ./steps { approve_now, choose_zone, offer_hours, post_shift }
import ./users { invited }

// Mia is the manager.
pub data Team { mia: TestClient, ann: TestClient, bo: TestClient, cy: TestClient }

pub fn with_team(scene: fn(Team)) {
  play(() => {
    (mia, _) = invited("Mia", :manager)
    choose_zone(mia, "UTC")
    scene(Team { mia, ann: invited("Ann").0, bo: invited("Bo").0, cy: invited("Cy").0 })
  })
}

// Max is a second manager.
pub data Others { max: TestClient, di: TestClient, ed: TestClient }

pub fn with_everyone(scene: fn(Team, Others)) {
  with_team(team => {
    (max, di, ed) = (invited("Max", :manager).0, invited("Di").0, invited("Ed").0)
    scene(team, Others { max, di, ed })
  })
}

// Posts a shift, and has the helper approved for all of it.
pub fn cover_all(
  team: Team,
  owner: TestClient,
  helper: TestClient,
  job: Str,
  from: Int,
  until: Int,
) -> Text {
  id = post_shift(owner, job, from, until)
  offer_hours(helper, id, from, until)
  approve_now(team.mia, id)
  id
}
