import test_tabs { css }
import server/scenarios
import ./account { joined, signed_in }
import ./main { play }
import ./people { invited }

with scenarios

test "an instructor starts a class, which only they are shown" with test_tabs {
  play(() => {
    tab = invited("rivke", :instructor).0.open_tab("/")
    tab.click("Start a class")
    tab.type("Name of the class", "Spring workshop")
    tab.click("Start")
    expect tab.texts(css(".class-card h3")) == ["Spring workshop"]
    expect signed_in("admin").send(Server.classes.taught()).is_empty()
  })
}

test "a student can't start a class" with test_tabs {
  play(() => {
    ann = joined("ann")
    expect not ann.open_tab("/").is_visible("Start a class")
    expect ann.send(Server.classes.start("Mine")) fails e
      and e.message == "Only an instructor can start a class."
  })
}
