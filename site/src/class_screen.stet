// A class, as its instructor sees it.
import widgets/tabs
import ../../src/assignments
import ../../src/classes
import ./class_findings { ClassFindings }
import ./class_interviews { ClassInterviews }
import ./class_students { Students }
import ./layout { Shell }

pub table ClassTab | title: Str {
  interviews       | "Interviews"
  findings         | "Findings"
  students         | "Students"
}

view ClassScreen(id: Text, edit tab: ClassTab = :interviews) at "/classes/{id}" in Shell {
  live class = await Server.classes.overview(id)
  live interviews = await Server.assignments.in_class(id)

  <title>{@class.title}</title>
  <header>
    <hgroup>
      <h1><bdi>{@class.title}</bdi></h1>
      <p>
        "{@class.students.size.with_noun("student", "students")} · "
        {@interviews.size.with_noun("interview", "interviews")}
      </p>
    </hgroup>
    <p class="join-code">"Students join with the code " <code>{@class.join_code}</code></p>
  </header>
  if @class.students.is_empty() and @interviews.is_empty() {
    <p class="empty">"Nobody has joined yet. Give your students the code above."</p>
  } else {
    <tabs.Tabs
      id="class"
      aria-label="Parts of the class"
      items={ClassTab.all}
      selected={@tab}
      on.select={@tab = value}
    >
      view label(item) { {item.title} }
    </tabs.Tabs>
    <tabs.Panel id="class">
      match @tab {
        :interviews => <ClassInterviews
          class_id={id}
          interviews={@interviews}
          students={@class.students}
        />
        :findings => <ClassFindings interviews={@interviews}/>
        :students => <Students class_id={id} students={@class.students}/>
      }
    </tabs.Panel>
  }
}
