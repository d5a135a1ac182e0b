import test_tabs { css, open_tab }
import server/scenarios
import ./account { join_by_form, joined }
import ./hunts
import ./main { play }
import ./scenes { new_game, new_hunt }

with scenarios

test "a code lets someone in however it's typed, and a wrong one is explained" with test_tabs {
  play(() => {
    (hunt, tab) = (new_hunt(), joined("ann").open_tab("/"))
    tab.type("Hunt code", "WXYZ-2345")
    tab.click("Join the hunt")
    expect tab.is_visible("No hunt has that code. Check it with your host.")
    tab.type("Hunt code", hunt.overview().code.lower_ascii().replace("-", " "))
    tab.click("Join the hunt")
    expect tab.address() == "/hunts/{hunt.id}" and tab.is_visible("hana's hunt")
    expect not tab.is_visible("Host")
  })
}

test "a visitor follows the link, creates an account and joins" with test_tabs {
  play(() => {
    hunt = new_hunt()
    desk = hunt.host.open_tab("/hunts/{hunt.id}/host")
    desk.click("Copy the link")
    path: Text = "/join/{hunt.overview().code}"
    expect desk.copied() is some(link) and link.starts_with("http") and link.ends_with(path)

    tab = open_tab(path)
    join_by_form(tab, "ann")
    expect tab.is_visible("hana invites you to")
    tab.click("Join the hunt")
    expect tab.address() == "/hunts/{hunt.id}"
  })
}

test "only the host replaces the code, which ends the old one and keeps everyone in" {
  play(() => {
    hunt = new_hunt()
    (ann, old_code) = (hunt.add_person("ann"), hunt.overview().code)
    expect ann.send(Server.invitations.replace_code(hunt.id)) fails e and e.kind is :forbidden
    hunt.host.send(Server.invitations.replace_code(hunt.id))
    expect joined("bo").send(Server.invitations.accept(old_code)) fails e and e.kind is :not_found
    expect ann.send(Server.hunts.mine()).size == 1
  })
}

test "the host is asked before the code is replaced, and the old link then fails" with test_tabs {
  play(() => {
    hunt = copy new_game().hunt
    (tab, old_code) = (hunt.host.open_tab("/hunts/{hunt.id}/host"), hunt.overview().code)
    tab.click("New code")
    expect tab.is_visible("Replace the code?")
    tab.click("Cancel")
    expect tab.texts(css(".join-code")) == [old_code] and hunt.overview().code == old_code

    tab.click("New code")
    tab.click("Replace it")
    expect tab.texts(css(".join-code")) == [hunt.overview().code]
    expect hunt.overview().code != old_code
    expect joined("cy")
      .open_tab("/join/{old_code}")
      .is_visible("No hunt has that code. Check it with your host.")
  })
}
