import test_tabs { css, open_tab }
import server/scenarios { anonymous, becomes_true }
import ./account { join_by_form, signed_in }
import ./main { play }
import ./people { id_of, invited }

with scenarios

const cloth = Details { title: "Court cloth", number: "BC-1" }

test "only a conservator lists a work, and no two have the same number" {
  play(() => {
    (conservator, (member, _)) = (signed_in("admin"), invited("ann", each(:researcher, :custodian)))
    expect member.send(Server.works.add(cloth)) fails e
      and e.message == "Only a conservator can do that."
    _ = conservator.send(Server.works.add(cloth))
    expect conservator.send(Server.works.add(Details { title: "Fan", number: " bc-1" })) fails e
      and e.message == "“Court cloth” already has that number."
    expect member.send(Server.works.list()).map(work => work.details) == [cloth]
    expect anonymous().send(Server.works.list()) fails e and e.kind is :signed_out
  })
}

test "a newcomer sees the works once they're given a role" with test_tabs {
  play(() => {
    (conservator, tab) = (signed_in("admin"), open_tab("/"))
    _ = conservator.send(Server.works.add(cloth))
    join_by_form(tab, "ann")
    expect tab.is_visible("A conservator has yet to give you a role.")
    conservator.send(Server.people.set_role(id_of(conservator, "ann"), :researcher))
    expect becomes_true(15s, () => tab.texts(css("li h2")) == ["Court cloth"])
  })
}
