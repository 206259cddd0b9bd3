import test_tabs { css }
import server/scenarios { becomes_true }
import ./account { joined }
import ./main { play }
import ./workshop { join_code, workshop }

with scenarios

test "a student joins with the code on the instructor's screen" with test_tabs {
  play(() => {
    class = workshop()
    (desk, tab) = (
      class.instructor.client.open_tab("/classes/{class.id}?tab=students"),
      joined("di").open_tab("/"),
    )
    tab.type("Class code", "AAAA-BBBB-CCCC")
    tab.click("Join the class")
    expect tab.is_visible("No class has that code. Check it with your instructor.")

    tab.type("Class code", desk.texts(css(".join-code code"))[0].lower_ascii().replace("-", " "))
    tab.click("Join the class")
    expect tab.texts(css(".joined-classes small")) == ["Taught by rivke · 3 classmates"]
    expect becomes_true(15s, () => desk.texts(css(".students bdi")) == ["ann", "bo", "cy", "di"])
  })
}

test "nobody joins twice, or joins the class that they teach" {
  play(() => {
    class = workshop()
    join = Server.enrollment.join(join_code(class))
    expect class.ann.client.send(join) fails e and e.message == "You're already in that class."
    expect class.instructor.client.send(join) fails e and e.message == "You teach that class."
  })
}

test "a code of any length is only a wrong code" {
  play(() => {
    expect joined("di").send(Server.enrollment.join("A".repeat(each(0, 50_000)))) fails e
      and e.kind is :invalid
  })
}
