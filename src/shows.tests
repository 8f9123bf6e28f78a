import test_tabs { css }
import server/scenarios
import ./account { joined }
import ./main { play }

test "a new show is listed for its director alone" with scenarios, test_tabs {
  play(() => {
    tab = joined("Dee").open_tab("/")
    for title in ["Dusk", "Dawn"] {
      tab.type("Title", title)
      tab.click("Start the show")
    }

    expect tab.texts(css("li")) == ["Dawn", "Dusk"]
    expect joined("Mal").send(Server.shows.mine()).is_empty()
  })
}
