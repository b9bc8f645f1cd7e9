import test_tabs { css }
import server/scenarios { anonymous, checkpoint }
import ./account
import ./main { play }
import ./reset
import ./site_crew { Hand, id_of, invited, job, joined, mailed_code, signed_in, the_foreman }

test "the foreman invites someone, changes their trade, and takes them off the site"
    with scenarios, test_tabs {
  play(() => {
    (office, since) = (signed_in("foreman").open_tab("/crew"), checkpoint())
    office.click("Invite someone")
    office.type("Their name", "Ann")
    office.type("Their email", "ann@example.com")
    office.type("Their trade", "Welder")
    office.click("Invite")
    first_row = css("tbody tr:first-child td")
    expect office.texts(first_row)[..5]
      == ["Ann", "Welder", "Anvil & Arc", "ann@example.com", "Invited"]
    anonymous().send(Server.reset.set_password(mailed_code("ann", since), "a-password"))

    ann = signed_in("ann")
    office.click("Change Ann")
    office.click("Apprentice")
    expect ann.send(Server.account.me()).trade == :apprentice
    office.click("Change Ann")
    office.click("Take off the site")
    office.click("Take off")
    expect ann.send(Server.account.me()) fails e and e.kind is :signed_out
  })
}

test "someone who joins has no trade until the foreman lets them in" with scenarios, test_tabs {
  play(() => {
    ann = joined("Ann")
    expect ann.send(Server.account.me()).trade is none
    office = signed_in("foreman").open_tab("/crew")
    expect office.is_visible("1 waiting")
    office.type("Ann's trade", "Drywaller")
    office.click("Let Ann in")
    expect ann.send(Server.account.me()).trade == :drywaller
    expect not office.is_visible("Waiting at the gate") and not office.is_visible("1 waiting")
  })
}

test "the foreman turns a newcomer away" with scenarios, test_tabs {
  play(() => {
    ann = joined("Ann")
    signed_in("foreman").open_tab("/crew").click("Turn Ann away")
    expect ann.send(Server.account.me()) fails e and e.kind is :signed_out
  })
}

test "nobody can make themselves a mechanic or a foreman" with scenarios {
  play(() => {
    (ann, id) = invited("Ann", :apprentice)
    promotion = Server.people.set_trade(id, Seen.of(some(Trade.apprentice)), :mechanic)
    expect ann.send(promotion) fails e and e.kind is :forbidden
    expect ann.send(Server.people.set_role(id, :foreman)) fails e and e.kind is :forbidden
  })
}

test "a foreman can take another off the site, but not themselves" with scenarios {
  play(() => {
    ((ann, ann_id), first) = (invited("Ann", :mechanic), signed_in("foreman"))
    first.send(Server.people.set_role(ann_id, :foreman))
    ann.send(Server.people.set_left(id_of(first), Seen.of(some(Trade.mechanic)), true))
    expect first.send(Server.people.list()) fails e and e.kind is :signed_out
    expect ann.send(Server.people.set_left(ann_id, Seen.of(some(Trade.mechanic)), true)) fails e
      and e.kind is :forbidden
  })
}

test "a second invitation corrects the trade that the first one gave" with scenarios {
  play(() => {
    foreman = signed_in("foreman")
    for trade in [Trade.mechanic, Trade.welder] {
      foreman.send(Server.people.invite("Ann", "ann@example.com", trade))
    }

    expect foreman.send(Server.people.list()).first_where(it => it.is_invited)?.trade == :welder
  })
}

test "a screen that's out of date can't turn away someone who has been let in"
    with scenarios, test_tabs {
  play(() => {
    (foreman, ann) = (the_foreman(), joined("Ann"))
    (office, id) = (foreman.client.open_tab("/crew"), id_of(ann))
    foreman.client.send(Server.people.set_trade(id, Seen<Trade?>.of(none), :mechanic))
    Hand { client: ann, id }.book(job("Rails", :a, 2, 6))
    office.click("Turn Ann away")
    expect foreman.entries().size == 1 and office.has_text(css("body"), "changed since")
  })
}
