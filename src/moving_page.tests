// The form that moves an interview to another class.
import test_tabs { BrowserTab, css }
import server/scenarios { wait }
import ./main { play }
import ./screens { endings }
import ./workshop { add_di, handed_in, listed, move_to, remove_student, Workshop, year, Year }

with scenarios, test_tabs

const to_spring = "Spring workshop, taught by rivke"
const to_summer = "Summer workshop, taught by rivke"
const to_fall = "Fall workshop, taught by moyshe"

fn open_form(tab: BrowserTab) {
  tab.click("More for this interview")
  tab.click("Move to another class")
}

fn begin_move(class: Workshop, id: Str) -> BrowserTab {
  tab = class.ann.client.open_tab("/interviews/{id}")
  open_form(tab)
  tab
}

fn offered(tab: BrowserTab) -> List<Text> { tab.texts(css("dialog[open] label")) }

test "a moved interview keeps its address and its figures, and takes the new story length" {
  play(() => {
    Year { summer, id, .. } = year()
    tab = summer.ann.client.open_tab("/interviews/{id}")
    expect endings(tab) == ["2", "6", "8"]
    address = tab.address()
    open_form(tab)
    expect offered(tab) == [to_summer, to_fall]
    tab.click(to_summer)
    tab.click("Move")

    expect tab.count(css("dialog[open]")) == 0 and tab.address() == address
    expect tab.has_text(css(".byline"), "Summer workshop") and listed(summer)[0].is_handed_in
    expect endings(tab) == ["2", "8"]
    expect tab.texts(css(".comparison .figure")) == ["50", "7.5", "16.5", "90"]
    expect tab.is_visible("3 questions in a row, from 1 to 3.")
    open_form(tab)
    expect offered(tab) == [to_spring, to_fall]
  })
}

test "the form starts with no class chosen, and says who will read it and who will stop labeling" {
  play(() => {
    Year { spring, fall, id, .. } = year()
    remove_student(fall, spring.bo.id)
    tab = begin_move(spring, id)
    expect tab.texts(css(".consequences p"))
      == ["Only you and the new class's instructor will be able to read the answers."]
    tab.click("Move")
    expect tab.is_visible("Choose a class.")

    tab.click(to_summer)
    expect not tab.is_visible("Choose a class.")
    expect tab.texts(css(".consequences p"))
      == ["Only you and rivke will be able to read the answers."]
    tab.click(to_fall)
    expect tab.texts(css(".consequences p")) == [
      "Only you and moyshe will be able to read the answers.",
      "bo isn't in that class, and will stop being the labeler. The labels so far are kept.",
    ]

    if each(true, false) { tab.click("Cancel") } else { tab.reload() }
    open_form(tab)
    expect not tab.is_checked(to_summer) and not tab.is_checked(to_fall)
    expect listed(spring).size == 1
  })
}

test "a move to a class that she was removed from while her form was open is refused, and says why" {
  was_last = each(true, false)
  play(() => {
    Year { spring, summer, fall, id } = year()
    if was_last { remove_student(fall, spring.ann.id) }
    (tab, at_first) = (begin_move(spring, id), listed(spring))
    tab.click(to_summer)
    remove_student(summer, spring.ann.id)
    wait(15s)
    tab.click("Move")
    expect tab.has_text(css("dialog[open]"), "You aren't a student in that class.")
    expect listed(spring) == at_first
  })
}

test "a move whose reply is lost is made once" {
  play(() => {
    Year { spring, fall, id, .. } = year()
    tab = begin_move(spring, id)
    tab.click(to_fall)
    tab.set_network(:lost_reply(1))
    tab.click("Move")
    wait(1m)
    expect tab.count(css("dialog[open]")) == 0 and tab.has_text(css(".byline"), "Fall workshop")
    expect listed(fall).map(it => it.id) == [id] and listed(spring).is_empty()
  })
}

test "a student with no other class isn't offered a move" {
  play(() => {
    Year { spring, .. } = year()
    di = add_di(spring)
    tab = di.client.open_tab("/interviews/{handed_in(spring, di)}")
    tab.click("More for this interview")
    expect tab.is_visible("Edit details") and not tab.is_visible("Move to another class")
  })
}

test "a student who was removed moves her interview out but not back, and it keeps its narrator" {
  play(() => {
    Year { spring, summer, id, .. } = year()
    remove_student(spring, spring.ann.id)
    remove_student(summer, spring.cy.id)
    move_to(spring, id)  // It's there already, so there's nothing to refuse.
    tab = begin_move(spring, id)
    tab.click(to_summer)
    tab.click("Move")
    tab.click("More for this interview")
    tab.click("Edit details")
    tab.type("Title", "Fridays")
    tab.click("Save")
    expect tab.texts(css("h1")) == ["Fridays"]
    expect tab.texts(css(".byline bdi")) == ["ann", "cy", "Summer workshop"]

    open_form(tab)
    expect offered(tab) == [to_fall]
    expect move_to(spring, id) fails e and e.message == "You aren't a student in that class."
  })
}
