import test_tabs { css }
import server/scenarios { becomes_true }
import ./hunts
import ./invitations
import ./main { play }
import ./scenes { leaf, new_game, new_hunt }

with scenarios

test "the host appoints, moves, removes and readmits someone" with test_tabs {
  play(() => {
    hunt = new_hunt()
    (_, jo) = (hunt.add_player("ann", "Foxes", :fox), hunt.add_person("jo"))
    (desk, phone) =
      (hunt.host.open_tab("/hunts/{hunt.id}/teams"), jo.open_tab("/hunts/{hunt.id}/teams"))
    expect not phone.is_visible("Manage ann")
    for choice in ["Make a judge", "Move to Foxes"] {
      desk.click("Manage jo")
      desk.click(choice)
    }

    expect desk.texts(css(".team-colored .people :is(.grow, .badge)")) == ["ann", "jo", "Judge"]

    desk.click("Manage jo")
    desk.click("Remove from the hunt")
    desk.click("Remove them")
    expect becomes_true(5s, () => phone.has_text(css("body"), "You aren't in this hunt."))
    expect jo.send(Server.hunts.mine()).is_empty()
    expect jo.send(Server.invitations.accept(hunt.overview().code)) fails e
      and e.message == "The host has removed you from this hunt."

    desk.click("Let jo back in")
    expect desk.is_visible("They can come back with the code.")
    expect jo.send(Server.hunts.mine()).is_empty()
    _ = jo.send(Server.invitations.accept(hunt.overview().code))
    expect not jo.send(Server.hunts.overview(hunt.id)).is_judge
  })
}

test "someone who leaves after the start and comes back is on the same team" with test_tabs {
  play(() => {
    hunt = new_hunt()
    ann = hunt.add_player("ann", "Foxes", :fox)
    _ = hunt.add_item(leaf)
    hunt.start()
    (foxes, tab) = (hunt.team_of(ann), ann.open_tab("/hunts/{hunt.id}/teams"))
    tab.click("Leave this hunt")
    tab.click("Leave")
    expect tab.address() == "/" and tab.count(css(".hunts li")) == 0
    _ = ann.send(Server.invitations.accept(hunt.overview().code))
    expect hunt.team_of(ann) == foxes
  })
}

test "someone who is removed and let back in can't put themselves back on their team" {
  play(() => {
    game = new_game()
    (hunt, ann) = (copy game.hunt, copy game.fox)
    (ann_id, foxes) = (hunt.id_of(ann), hunt.team_of(ann))
    hunt.host.send(Server.roster.remove(hunt.id, ann_id))
    hunt.host.send(Server.roster.readmit(hunt.id, ann_id))
    _ = ann.send(Server.invitations.accept(hunt.overview().code))
    expect ann.send(hunt.assigning(ann, foxes)) fails e and e.kind is :forbidden
    expect ann.send(Server.hunts.overview(hunt.id)).team is none
  })
}

test "a judge who leaves and comes back can't rule until they're appointed again" {
  play(() => {
    game = new_game()
    (hunt, jo) = (copy game.hunt, game.hunt.add_judge("jo"))
    accepting = game.ruling(game.enter(game.fox, game.leaf, 12), :accept)
    jo.send(Server.roster.leave(hunt.id))
    expect jo.send(accepting) fails e and e.kind is :not_found
    _ = jo.send(Server.invitations.accept(hunt.overview().code))
    expect jo.send(accepting) fails e and e.message == "Only a judge can rule on a claim."
    hunt.host.send(Server.roster.set_judge(hunt.id, hunt.id_of(jo), true))
    jo.send(accepting)
  })
}

test "someone who leaves first can still be removed, and then so can their team" with test_tabs {
  play(() => {
    game = new_game()
    hunt = copy game.hunt
    game.fox.send(Server.roster.leave(hunt.id))
    expect game.frog.send(Server.roster.list(hunt.id)).left.is_empty()

    tab = hunt.host.open_tab("/hunts/{hunt.id}/teams")
    expect tab.is_visible("Would come back to Foxes") and not tab.is_visible("Remove Foxes")
    tab.click("Remove ann from the hunt")
    tab.click("Remove them")
    expect game.fox.send(Server.invitations.accept(hunt.overview().code)) fails e
      and e.message == "The host has removed you from this hunt."

    tab.click("Remove Foxes")
    expect tab.texts(css(".team-colored h3")) == ["Frogs"]
  })
}

test "only the host manages people, and the host can't leave" {
  play(() => {
    hunt = new_hunt()
    (ann, bo_id) = (hunt.add_person("ann"), hunt.id_of(hunt.add_person("bo")))
    expect ann.send(Server.roster.set_judge(hunt.id, hunt.id_of(ann), true)) fails e
      and e.kind is :forbidden
    expect ann.send(Server.roster.remove(hunt.id, bo_id)) fails e and e.kind is :forbidden
    hunt.host.send(Server.roster.remove(hunt.id, bo_id))
    expect ann.send(Server.roster.list(hunt.id)).removed.is_empty()
    expect ann.send(Server.roster.readmit(hunt.id, bo_id)) fails e and e.kind is :forbidden
    expect hunt.host.send(Server.roster.leave(hunt.id)) fails e
      and e.message == "The host has to stay in the hunt."
  })
}

test "a host who plays is warned until someone can judge their team" with test_tabs {
  play(() => {
    hunt = new_hunt()
    (ann, _) = (hunt.add_player("ann", "Foxes", :fox), hunt.add_player("bo", "Frogs", :frog))
    hunt.host.send(hunt.assigning(hunt.host, hunt.team_of(ann)))
    tab = hunt.host.open_tab("/hunts/{hunt.id}/host")
    expect tab.has_text(css(".callout"), "Nobody can rule on claims from Foxes.")
    _ = hunt.add_judge("jo")
    expect becomes_true(5s, () => tab.count(css(".callout")) == 0)
  })
}
