import tasks
import server/scenarios { TestClient, wait }
import ./account { joined }
import ./board
import ./team { hours, offer_hours, post_shift, relay_of, with_team }

with scenarios

fn first_lane(viewer: TestClient, id: Text) -> List<Span> {
  viewer.send(Server.board.one(id)).lanes[0].offers
}

test "offers are joined into a relay, and withdrawing one leaves a gap" {
  with_team(team => {
    id = post_shift(team.ann, "Till", 9, 17)
    offer_hours(team.bo, id, 9, 14)
    offer_hours(team.cy, id, 12, 17)
    expect relay_of(team.ann, id) == [("Bo", hours(9, 14)), ("Cy", hours(14, 17))]
    expect team.ann.send(Server.board.one(id)).stage is :ready

    team.bo.send(Server.offers.withdraw(id, hours(9, 14)))
    shift = team.ann.send(Server.board.one(id))
    expect shift.stage is :needs_cover and shift.gaps == [hours(9, 12)]
  })
}

test "one person's offers stay apart until another touches them" {
  with_team(team => {
    id = post_shift(team.ann, "Till", 9, 17)
    offer_hours(team.bo, id, 14, 17)
    offer_hours(team.bo, id, 9, 11)
    expect first_lane(team.bo, id) == [hours(9, 11), hours(14, 17)]
    offer_hours(team.bo, id, 11, 15)
    expect first_lane(team.bo, id) == [hours(9, 17)]
    expect team.bo.send(Server.offers.withdraw(id, hours(9, 11))) fails e
      and e.message == "You've already changed or withdrawn that offer."
  })
}

test "an offer that makes no sense is refused, with the reason" {
  with_team(team => {
    id = post_shift(team.ann, "Till", 6, 22)
    expect offer_hours(team.ann, id, 9, 12) fails e and e.message == "This is your own shift."
    expect offer_hours(joined("di"), id, 9, 12) fails e and e.code == "newcomer"
    expect offer_hours(team.bo, "none", 9, 12) fails e and e.kind is :not_found
    expect offer_hours(team.bo, id, 5, 12) fails e and e.message.contains("aren't all in the shift")
    expect offer_hours(team.bo, id, 9, 23) fails e and e.message.contains("aren't all in the shift")

    for hour in 6..18 by 2 { offer_hours(team.bo, id, hour, hour + 1) }
    expect offer_hours(team.bo, id, 6, 7) fails e and e.message.contains("already offered")
    expect offer_hours(team.bo, id, 20, 21) fails e and e.message.contains("up to 6 separate")
  })
}

test "nobody can withdraw someone else's offer" {
  with_team(team => {
    id = post_shift(team.ann, "Till", 9, 17)
    offer_hours(team.bo, id, 9, 14)
    offer_hours(team.cy, id, 9, 14)
    team.cy.send(Server.offers.withdraw(id, hours(9, 14)))
    expect team.ann.send(Server.offers.withdraw(id, hours(9, 14))) fails e and e.kind is :invalid
    expect relay_of(team.ann, id) == [("Bo", hours(9, 14))]
  })
}

test "offers close when the shift starts" {
  with_team(team => {
    id = post_shift(team.ann, "Till", 9, 17)
    wait(23h + 58m)
    offer_hours(team.bo, id, 9, 14)
    wait(2m)
    started = "This shift has already started."
    expect offer_hours(team.cy, id, 14, 17) fails e and e.message == started
    expect team.bo.send(Server.offers.withdraw(id, hours(9, 14))) fails e and e.message == started
  })
}

test "offers that are made at the same moment are all kept" {
  with_team(team => {
    id = post_shift(team.ann, "Till", 9, 12)
    helpers = [team.bo, team.cy, team.mia]
    simulate(only: [], () => {
      _ = tasks.map_index(3, i => helpers[i].post_call(Server.offers.add(id, hours(9 + i, 10 + i))))
    })

    expect relay_of(team.ann, id).map(leg => leg.0) == ["Bo", "Cy", "Mia"]
  })
}
