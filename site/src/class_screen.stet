// A class, as its instructor sees it.
import ../../src/classes
import ./class_students { Students }
import ./layout { Shell }

view ClassScreen(id: Text) at "/classes/{id}" in Shell {
  live class = await Server.classes.overview(id)

  <title>{@class.title}</title>
  <header>
    <hgroup>
      <h1><bdi>{@class.title}</bdi></h1>
      <p>{@class.students.size.with_noun("student", "students")}</p>
    </hgroup>
    <p class="join-code">"Students join with the code " <code>{@class.join_code}</code></p>
  </header>
  <Students class_id={id} students={@class.students}/>
}
