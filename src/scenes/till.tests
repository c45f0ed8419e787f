// Ann's Till shift, from 9 to 17, in each of the states that scenes start from. Each returns its
// id.
import server/scenarios { wait }
import ../shifts { NewShift }
import ./steps { approve_now, hour, new_shift, offer_hours, reopen_leg_now }
import ./team { Others, Team }

pub fn post_till(team: Team) -> Text {
  new = NewShift { ..new_shift("Till", 9, 17), note: "Bring keys", reason: "Dentist" }
  team.ann.send(Server.shifts.post(new))
}

// Bo has offered 9 to 14, and Cy 12 to 17.
pub fn ready_till(team: Team) -> Text {
  id = post_till(team)
  offer_hours(team.bo, id, 9, 14)
  offer_hours(team.cy, id, 12, 17)
  id
}

// Nobody has offered 13 to 15.
pub fn till_with_gap(team: Team, others: Others) -> Text {
  id = post_till(team)
  offer_hours(team.bo, id, 9, 12)
  offer_hours(team.cy, id, 11, 13)
  offer_hours(others.di, id, 15, 17)
  id
}

// Max has approved Bo until 16, and then Cy, who offered from 12.
pub fn till_in_two_legs(team: Team, others: Others) -> Text {
  id = post_till(team)
  offer_hours(team.bo, id, 9, 16)
  offer_hours(team.cy, id, 12, 17)
  approve_now(others.max, id)
  id
}

// Max has approved Bo until 12, then Cy, and then Di from 15. Ed is a backup.
pub fn till_in_three_legs(team: Team, others: Others) -> Text {
  id = post_till(team)
  offer_hours(team.bo, id, 9, 12)
  offer_hours(team.cy, id, 12, 15)
  offer_hours(others.di, id, 14, 17)
  offer_hours(others.ed, id, 12, 14)
  approve_now(others.max, id)
  id
}

// The same, once Cy's leg has been reopened and Ed has offered all of it. Returns that part's id.
pub fn middle_for_ed(team: Team, others: Others) -> Text {
  middle_id = reopen_leg_now(team.mia, till_in_three_legs(team, others), hour(12))
  offer_hours(others.ed, middle_id, 12, 15)
  middle_id
}

// It's 10:00. Mia has approved Bo until 14 and then Cy, and Di is a backup from 12.
pub fn till_under_way(team: Team, others: Others) -> Text {
  id = post_till(team)
  offer_hours(team.bo, id, 9, 14)
  offer_hours(team.cy, id, 13, 17)
  offer_hours(others.di, id, 12, 17)
  approve_now(team.mia, id)
  wait(25h)
  id
}
