import tasks
import test_tabs { css }
import server/scenarios { wait }
import ./account { joined, signed_in }
import ./main { play }
import ./workshop {
  another_class, details, instructor, new_interview, pair, remove_student, workshop,
}

with scenarios

test "a student starts an interview, corrects its details and deletes it" with test_tabs {
  play(() => {
    tab = workshop().ann.client.open_tab("/")
    tab.click("New interview")
    tab.type("Title", "דער באָבעס קיך")
    tab.type("Who did you interview?", "cy")
    tab.click("Start typing")
    expect tab.texts(css(".byline")) == ["ann interviewed cy · Mar 1, 2027 · Spring workshop"]

    tab.click("More for this interview")
    tab.click("Edit details")
    tab.type("Who did you interview?", "bo")
    tab.type("Date", "2027-02-14")
    tab.click("Save")
    tab.click("Home")
    expect tab.has_text(css(".interview-card"), "With bo · Feb 14, 2027")

    tab.click("דער באָבעס קיך")
    tab.click("More for this interview")
    tab.click("Delete interview")
    tab.click("Delete")
    expect tab.address() == "/" and tab.count(css(".interview-card")) == 0
  })
}

test "a new interview isn't started until its narrator has been chosen" with test_tabs {
  play(() => {
    ann = workshop().ann.client
    tab = ann.open_tab("/")
    tab.click("New interview")
    tab.type("Title", "The kitchen")
    tab.click("Start typing")
    expect ann.send(Server.interviews.mine()).is_empty()
    expect tab.is_visible("Choose who you interviewed.")

    tab.type("Who did you interview?", "Someone outside the class")
    tab.click("Start typing")
    expect tab.has_text(css(".byline"), "ann interviewed someone outside the class")
  })
}

type Meanwhile = nothing | other_class | bo_leaves

test "whatever happens to the form, the narrator that's saved is one that the student chose"
    with test_tabs {
  meanwhile = each(Meanwhile.all)
  chosen = each("", "bo", "cy", "Someone outside the class")
  play(() => {
    class = workshop()
    ann = copy class.ann.client
    _ = another_class(class, class.instructor, "Summer workshop", [class.ann, class.bo])

    tab = ann.open_tab("/")
    tab.click("New interview")
    tab.type("Title", "The kitchen")
    tab.type("Class", "Spring workshop")
    if chosen != "" { tab.type("Who did you interview?", chosen) }
    match meanwhile {
      :nothing => {}
      :other_class => tab.type("Class", "Summer workshop")
      :bo_leaves => remove_student(class, class.bo.id)
    }

    wait(15s)
    tab.click("Start typing")
    is_void =
      chosen == "" or meanwhile is :other_class or (meanwhile is :bo_leaves and chosen == "bo")
    saved =
      ann.send(Server.interviews.mine()).map(it => it.narrator else "Someone outside the class")
    expect if is_void { saved.is_empty() } else { saved == [chosen] }
  })
}

test "an interview can't be dated in the future, and what was typed stays" with test_tabs {
  play(() => {
    tab = workshop().ann.client.open_tab("/")
    tab.click("New interview")
    tab.type("Title", "The kitchen")
    tab.type("Who did you interview?", "cy")
    tab.type("Date", "2027-03-03")
    tab.click("Start typing")
    expect tab.is_visible("That day hasn't come yet.") and tab.value("Title") == "The kitchen"
  })
}

test "only a student of the class starts an interview, and not with themselves or a stranger" {
  play(() => {
    class = workshop()
    for outsider in [joined("di"), copy class.instructor.client] {
      expect outsider.send(Server.interviews.start(class.id, details(none))) fails e
        and e.message == "You aren't a student in that class."
    }

    for narrator_id in [copy class.ann.id, copy class.instructor.id] {
      expect class.ann.client.send(Server.interviews.start(class.id, details(narrator_id))) fails e
        and e.message == "Choose a classmate who is in this class."
    }
  })
}

test "the instructor reads an interview but can't change it, and nobody else finds it" {
  play(() => {
    class = workshop()
    id = new_interview(class)
    seen = class.instructor.client.send(Server.interviews.one(id))
    change = Server.interviews.update(id, Edit.of(seen.details, details(none)))
    delete =
      Server.interviews.delete(Seen.of(Outline { id, title: "The kitchen", question_count: 0 }))
    expect class.instructor.client.send(change) fails e and e.kind is :forbidden
    expect class.instructor.client.send(delete) fails e and e.kind is :forbidden
    for other in [copy class.cy.client, instructor("zalmen").client, signed_in("admin")] {
      expect other.send(Server.interviews.one(id)) fails e and e.kind is :not_found
      expect other.send(change) fails e and e.kind is :not_found
      expect other.send(delete) fails e and e.kind is :not_found
    }
  })
}

test "an interview can still be renamed after its narrator has left the class" with test_tabs {
  play(() => {
    class = workshop()
    tab = class.ann.client.open_tab("/interviews/{new_interview(class)}")
    remove_student(class, class.cy.id)
    tab.reload()
    tab.click("More for this interview")
    tab.click("Edit details")
    tab.type("Title", "Fridays")
    tab.click("Save")
    expect tab.texts(css("h1")) == ["Fridays"] and tab.has_text(css(".byline"), "interviewed cy")
  })
}

test "a student who is removed keeps their own interviews, but starts no more" {
  play(() => {
    class = workshop()
    (ann, id) = (copy class.ann.client, new_interview(class, [pair("Where?", "In Vilne.")]))
    remove_student(class, class.ann.id)
    expect ann.send(Server.interviews.mine()).map(it => it.id) == [id]
    expect class.instructor.client.send(Server.interviews.one(id)).measures.size == 1
    expect ann.send(Server.interviews.start(class.id, details(none))) fails e
      and e.kind is :forbidden
  })
}

test "a student has up to 20 interviews in a class, even if two are started at once" {
  play(() => {
    class = workshop()
    ann = copy class.ann.client
    start = Server.interviews.start(class.id, details(none))
    ids = List.filled_by(19, _ => ann.send(start))
    replies = simulate(only: [], () => tasks.map_index(2, _ => ann.post_call(start)))
    expect replies.count(it => it.status() == 200) == 1
    expect ann.send(start) fails e and e.message == "You can have up to 20 interviews in a class."
    _ = class.bo.client.send(start)

    other = another_class(class, class.instructor, "Summer workshop", [class.ann])
    _ = ann.send(Server.interviews.start(other.id, details(none)))

    first = Outline { id: ids[0], title: "The kitchen", question_count: 0 }
    ann.send(Server.interviews.delete(Seen.of(first)))
    _ = ann.send(start)
    expect ann.send(Server.interviews.mine()).count(it => it.class_id == class.id) == 20
  })
}

test "the first screen's dialogs open in the middle of the window" with test_tabs {
  play(() => {
    class = workshop()
    for (person, button) in [(class.ann, "New interview"), (class.instructor, "Start a class")] {
      tab = person.client.open_tab("/")
      tab.resize(1280, 800)
      tab.click(button)
      wait(1s)
      box = tab.bounding_box(css("dialog[open]"))
      expect (box.y + box.height / 2.0 - 400.0).abs() < 2.0
      expect (box.x + box.width / 2.0 - 640.0).abs() < 10.0
    }
  })
}
