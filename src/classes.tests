import test_tabs { css }
import server/scenarios { kill, start }
import ./account { joined, signed_in }
import ./main { play }
import ./people { invited }
import ./workshop { instructor, new_interview, workshop }
import ./enrollment
import ./interviews

with scenarios

test "an instructor starts a class, which only they are shown" with test_tabs {
  play(() => {
    tab = invited("rivke", :instructor).0.open_tab("/")
    tab.click("Start a class")
    tab.type("Name of the class", "Spring workshop")
    tab.click("Start")
    expect tab.is_visible("Nobody has joined yet. Give your students the code above.")
    tab.click("Home")
    expect tab.texts(css(".class-card h3")) == ["Spring workshop"]
    expect signed_in("admin").send(Server.classes.taught()).is_empty()
  })
}

test "a student can't start a class" with test_tabs {
  play(() => {
    ann = joined("ann")
    expect not ann.open_tab("/").is_visible("Start a class")
    expect ann.send(Server.classes.start("Mine")) fails e
      and e.message == "Only an instructor can start a class."
  })
}

test "a student who is removed can't come back with the old code" with test_tabs {
  play(() => {
    class = workshop()
    desk = class.instructor.client.open_tab("/classes/{class.id}?tab=students")
    old_code = copy desk.texts(css(".join-code code"))[0]
    desk.click("Remove bo")
    desk.click(css("dialog button", text: "Remove"))
    expect desk.texts(css(".students bdi")) == ["ann", "cy"]
    expect class.bo.client.send(Server.enrollment.mine()).is_empty()
    expect class.bo.client.send(Server.enrollment.join(old_code)) fails _
    class.bo.client.send(Server.enrollment.join(desk.texts(css(".join-code code"))[0]))
  })
}

test "a class is closed to its students, other instructors and admins" {
  play(() => {
    class = workshop()
    for other in [copy class.ann.client, instructor("zalmen").client, signed_in("admin")] {
      expect other.send(Server.classes.overview(class.id)) fails e and e.kind is :not_found
      renaming = Server.classes.rename(class.id, Edit.of("Spring workshop", "Mine"))
      expect other.send(renaming) fails e and e.kind is :not_found
      expect other.send(Server.classes.remove_student(class.id, class.bo.id)) fails e
        and e.kind is :not_found
    }
  })
}

test "an instructor corrects the class's name and their own, and students see both" with test_tabs {
  play(() => {
    class = workshop()
    desk = class.instructor.client.open_tab("/classes/{class.id}")
    desk.click("Rename")
    desk.type("Name of the class", "Summer workshop")
    desk.click("Save")
    desk.visit("/account")
    desk.type("Your name, as your class sees it", " ")
    desk.click("Save name")
    expect desk.is_visible("Enter a name of up to 100 characters.")
    desk.type("Your name, as your class sees it", "רבֿקה")
    desk.click("Save name")
    expect class.ann.client.open_tab("/").texts(css(".joined-classes bdi"))
      == ["Summer workshop", "רבֿקה"]
  })
}

test "the story length starts at 40, and the instructor sets it to a whole number from 10 to 500"
    with test_tabs {
  play(() => {
    class = workshop()
    id = new_interview(class)
    desk = class.instructor.client.open_tab("/classes/{class.id}")
    for allowed in ["10", "500"] {
      shown = desk.texts(css(".story-length"))
      desk.click("Change the story length")
      for refused in ["9", "501", "40.5", ""] {
        desk.type("Words, from 10 to 500", refused)
        desk.click("Save")
        expect desk.attribute("Words, from 10 to 500", "aria-invalid") == "true"
        expect desk.texts(css(".story-length")) == shown
      }

      desk.type("Words, from 10 to 500", allowed)
      desk.click("Save")
      expect desk.texts(css(".story-length")) == ["A story is {allowed} words or more"]
    }

    kill()
    start([])
    expect class.ann.client.send(Server.interviews.one(id)).story_length == 500
  })
}

test "the server takes a story length only from the class's instructor, and only one in range" {
  play(() => {
    class = workshop()
    for other in [copy class.ann.client, instructor("zalmen").client, signed_in("admin")] {
      expect other.send(Server.classes.set_story_length(class.id, Edit.of(40, 30))) fails e
        and e.kind is :not_found
    }

    expect class.instructor.client.send(Server.classes.overview(class.id)).story_length == 40
    for (length, status) in [("9", 400), ("501", 400), ("40.5", 400), ("30", 200)] {
      body = "\{\"id\":\"{class.id}\",\"change\":\{\"was\":40,\"now\":{length}}}"
      expect class.instructor.client.post("/_calls/classes/set_story_length", body).status()
        == status
    }
  })
}
