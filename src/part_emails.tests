// Who is told what about a shift that has been cut or split.
import server/scenarios { checkpoint, set_peer, wait }
import ./scenes/inbox {
  all_mail_from, email_to, emails_from, mail_from, part_is_ready, shift_is_ready, some_covered,
}
import ./scenes/steps {
  approve_now, cut_now, hour, hours, offer_hours, offers_on, parts_seen_by, post_shift,
  reopen_leg_now, reopen_now, split_now, stage_now, take_off,
}
import ./scenes/team { cover_all, with_everyone, with_team }
import ./scenes/till {
  middle_for_ed, post_till, ready_till, till_in_three_legs, till_under_way, till_with_gap,
}

with scenarios

// ## Cuts

const yours_again = "This part is yours again until a new relay is approved. Still yours: Tuesday"

test "each helper is told which of their hours stand, and which are on hold" {
  with_everyone((team, others) => {
    id = till_under_way(team, others)
    (since, from_14) = (checkpoint(), "This shift was reopened from 14:00.")
    expect mail_from(() => { _ = cut_now(team.mia, id, hour(14)) }) == [
      "ann: {yours_again} 14:00–17:00.",
      "bo: {from_14} Your hours on Tuesday 09:00–14:00 stand. You aren't needed for the rest.",
      "cy: {from_14} Your hours on Tuesday 14:00–17:00 are on hold.",
      "di: {from_14} Your hours on Tuesday 14:00–17:00 are on hold.",
      "max: {part_is_ready}",
    ]
    expect since.outgoing_calls("MAIL ann@example.com")[0].body
      .contains("The rest of Ann's shift: Till, Tuesday, Mar 2, 14:00")

    expect mail_from(() => { _ = cut_now(others.max, id, hour(11)) })[1]
      == "bo: This shift was reopened from 11:00 until 14:00. Your hours on Tuesday 09:00–11:00 stand. "
        + "Your hours on Tuesday 11:00–14:00 are on hold."
  })
}

test "news of a second cut is about just some of the shift, and has the hours of the first" {
  with_team(team => {
    id = cover_all(team, team.ann, team.bo, "Till", 9, 17)
    wait(25h)
    first = email_to("bo", emails_from(() => { _ = cut_now(team.mia, id, hour(14)) }))
    expect first.subject == "The rest of a shift was reopened: Tuesday, Mar 2"

    second = email_to("bo", emails_from(() => { _ = cut_now(team.mia, id, hour(11)) }))
    expect second.subject == "Some of a shift was reopened: Tuesday, Mar 2"
    expect second.lines == [
      "This shift was reopened from 11:00 until 14:00. Your hours on Tuesday 09:00–11:00 stand. "
        + "Your hours on Tuesday 11:00–14:00 and Tuesday 14:00–17:00 are on hold.",
      "",
      "Part of Ann's shift: Till, Tuesday, Mar 2, 11:00–14:00",
    ]
  })
}

test "news of a cut is still sent after the early part has ended, as things stand by then" {
  with_everyone((team, others) => {
    id = till_under_way(team, others)
    set_peer("smtp", :down)
    approve_now(team.mia, cut_now(team.mia, id, hour(10) + 1))
    wait(5m)
    told = all_mail_from(() => {
      set_peer("smtp", :ok)
      wait(15m)
    })

    expect told.filter(line => line.starts_with("bo")) == [
      "bo: This shift was reopened from 10:01. You're working Tuesday 10:01–14:00.",
      "bo: You're working Tuesday 10:01–14:00.",
    ]
  })
}

test "news of an approval that's held up until after a cut speaks for both halves" {
  with_team(team => {
    id = ready_till(team)
    wait(23h + 50m)
    set_peer("smtp", :down)
    approve_now(team.mia, id)
    wait(10m)
    _ = cut_now(team.mia, id, hour(12))
    told = all_mail_from(() => {
      set_peer("smtp", :ok)
      wait(15m)
    })

    expect told.filter(line => not line.contains("reopened from")) == [
      "ann: A manager has approved cover for some of it. Still yours: Tuesday 12:00–17:00.",
      "ann: {yours_again} 12:00–17:00.",
      "bo: You're working Tuesday 09:00–12:00. Your hours on Tuesday 12:00–14:00 are on hold.",
      "cy: Some of this shift is still open. Your hours on Tuesday 12:00–17:00 are on hold.",
    ]
  })
}

test "a cut can put its owner in two places, and can free a helper for another shift" {
  with_everyone((team, others) => {
    id = till_under_way(team, others)
    (bar, van) = (post_shift(others.di, "Bar", 15, 20), post_shift(team.bo, "Van", 15, 16))
    offer_hours(team.ann, bar, 15, 20)
    approve_now(team.mia, bar)
    offer_hours(team.cy, van, 15, 16)

    told = all_mail_from(() => { _ = cut_now(team.mia, id, hour(14)) })
    clash = "Ann is due in two places Tuesday 15:00–17:00."
    expect told.filter(line => not line.contains("reopened from")) == [
      "ann: {clash}",
      "ann: {yours_again} 14:00–17:00.",
      "max: {clash}",
      "max: {part_is_ready}",
      "max: {shift_is_ready}",
      "mia: {shift_is_ready}",
    ]
    expect stage_now(team.ann, bar) is :covered and stage_now(team.ann, van) is :ready
  })
}

// ## Approving the covered hours

test "a manager isn't emailed about their own split, and a backup is told that they aren't needed" {
  with_team(team => {
    id = post_shift(team.mia, "Till", 9, 17)
    offer_hours(team.bo, id, 9, 12)
    offer_hours(team.cy, id, 9, 12)
    expect mail_from(() => split_now(team.mia, id)) == [
      "bo: You're working Tuesday 09:00–12:00.",
      "cy: Thanks for offering. You aren't needed for this shift.",
    ]
  })
}

test "an email about a clash that's held up follows it into the open part" {
  with_everyone((team, others) => {
    _ = cover_all(team, others.ed, team.ann, "Door", 12, 14)
    wait(30s)
    set_peer("smtp", :down)
    split_now(team.mia, till_with_gap(team, others))
    told = all_mail_from(() => {
      set_peer("smtp", :ok)
      wait(15m)
    })

    news = "Ann is due in two places Tuesday 13:00–14:00."
    expect told.filter(line => line.contains("two places")) == ["max: {news}", "mia: {news}"]
  })
}

// ## Reopening one leg

test "a helper keeps their other legs and offers, and is told so, whichever part those are in" {
  with_team(team => {
    id = post_till(team)
    for (from, until) in [(9, 11), (13, 17)] { offer_hours(team.bo, id, from, until) }
    offer_hours(team.cy, id, 12, 14)
    split_now(team.mia, id)

    late_id = parts_seen_by(team.ann, id)[2].id
    expect mail_from(() => { _ = reopen_leg_now(team.mia, late_id, hour(14)) })[1..] == [
      "bo: This shift is open again on Tuesday 14:00–17:00. You aren't needed then. "
        + "Your hours on Tuesday 09:00–11:00 stand.",
    ]
    expect parts_seen_by(team.ann, id).map(part => offers_on(part))
      == [[("Bo", hours(9, 11))], [], [("Cy", hours(12, 14)), ("Bo", hours(13, 14))], []]
  })
}

test "news of a reopened leg tells its owner of the other hours that are theirs" {
  with_team(team => {
    id = post_till(team)
    offer_hours(team.bo, id, 9, 12)
    offer_hours(team.cy, id, 14, 17)
    split_now(team.mia, id)

    late_id = parts_seen_by(team.ann, id)[2].id
    email = email_to("ann", emails_from(() => { _ = reopen_leg_now(team.mia, late_id, hour(14)) }))
    expect email.subject == "Some of a shift was reopened: Tuesday, Mar 2"
    expect email.lines[0]
      == "This shift is open again on Tuesday 14:00–17:00. "
        + "Those hours are yours until a new relay is approved. Also yours: Tuesday 12:00–14:00."
  })
}

test "a reopened leg can put its owner in two places, and can free its helper for another shift" {
  with_everyone((team, others) => {
    id = till_in_three_legs(team, others)
    _ = cover_all(team, others.ed, team.ann, "Bar", 14, 20)
    offer_hours(others.di, post_shift(team.mia, "Van", 15, 16), 15, 16)

    told = all_mail_from(() => { _ = reopen_leg_now(team.mia, id, hour(15)) })
    clash = "Ann is due in two places Tuesday 15:00–17:00."
    expect told.filter(line => not line.contains("open again"))
      == ["ann: {clash}", "max: {clash}", "max: {shift_is_ready}", "mia: {shift_is_ready}"]
  })
}

test "news of an approval and a reopened leg that's held up says how things stand by then" {
  with_everyone((team, others) => {
    set_peer("smtp", :down)
    id = till_in_three_legs(team, others)
    _ = reopen_leg_now(team.mia, id, hour(9))
    offer_hours(others.ed, id, 9, 12)
    approve_now(team.mia, id)
    told = all_mail_from(() => {
      set_peer("smtp", :ok)
      wait(15m)
    })

    expect told.filter(line => line.starts_with("bo") or line.starts_with("di")) == [
      "bo: Thanks for offering. You aren't needed for this shift.",
      "bo: Thanks for offering. You aren't needed for this shift.",
      "di: You're working Tuesday 15:00–17:00.",
    ]
  })
}

// ## News of one part

test "an owner is told what's still theirs, until every part is covered" {
  with_team(team => {
    id = post_till(team)
    offer_hours(team.bo, id, 10, 13)
    split_now(team.mia, id)
    offer_hours(team.cy, id, 9, 10)
    email = email_to("ann", emails_from(() => approve_now(team.mia, id)))
    expect email.subject == "Part of your shift is covered: Tuesday, Mar 2"
    expect email.lines == [
      "{some_covered} Still yours: Tuesday 13:00–17:00.",
      "",
      "Part of Ann's shift: Till, Tuesday, Mar 2, 09:00–10:00",
    ]

    late_id = parts_seen_by(team.ann, id)[2].id
    offer_hours(team.bo, late_id, 13, 17)
    expect mail_from(() => approve_now(team.mia, late_id)) == [
      "ann: A manager has approved cover for this part of your shift, so all of it is covered.",
      "bo: You're working Tuesday 10:00–13:00 and Tuesday 13:00–17:00.",
    ]
  })
}

test "a helper who isn't needed for one part is told of the hours that they work in another" {
  with_everyone((team, others) => {
    middle_id = middle_for_ed(team, others)
    email = email_to("di", emails_from(() => approve_now(team.mia, middle_id)))
    expect email.subject == "Your other hours stand: Tuesday, Mar 2"
    expect email.lines[0]
      == "You aren't needed for this part. You're still working Tuesday 15:00–17:00."
  })
}

test "a part that's taken off the board stays with its owner, and takes no more offers" {
  with_team(team => {
    id = post_till(team)
    offer_hours(team.bo, id, 11, 14)
    split_now(team.mia, id)

    email = email_to("ann", emails_from(() => take_off(team.mia, id)))
    expect email.subject == "Part of your shift is off the board: Tuesday, Mar 2"
    expect email.lines[0]
      == "This part wasn't covered, so it stays with you. "
        + "Still yours: Tuesday 09:00–11:00 and Tuesday 14:00–17:00."
    expect offer_hours(team.cy, id, 9, 11) fails e and e.message == "This part is off the board."
  })
}

test "when one part is reopened, its helper and its owner are told how the others stand" {
  with_team(team => {
    id = post_till(team)
    for (from, until) in [(9, 11), (13, 17)] { offer_hours(team.bo, id, from, until) }
    split_now(team.mia, id)

    emails = emails_from(() => reopen_now(team.mia, id))
    (bos, anns) = (email_to("bo", emails), email_to("ann", emails))
    expect bos.subject == "Your other hours stand: Tuesday, Mar 2"
    expect bos.lines[0]
      == "This part was reopened. You're still working Tuesday 13:00–17:00. "
        + "Your hours on Tuesday 09:00–11:00 are on hold."
    expect anns.subject == "Part of your shift was reopened: Tuesday, Mar 2"
    expect anns.lines[0] == "{yours_again} 09:00–11:00 and Tuesday 11:00–13:00."
  })
}
