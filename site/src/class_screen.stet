// A class, as its instructor sees it.
import editing { Draft }
import icons { Icon }
import widgets/dialog
import widgets/tabs
import ../../src/assignments
import ../../src/classes { Overview }
import ./class_findings { ClassFindings }
import ./class_interviews { ClassInterviews }
import ./class_students { Students }
import ./layout { Field, FormButtons, Shell }

pub table ClassTab | title: Str {
  interviews       | "Interviews"
  findings         | "Findings"
  students         | "Students"
}

view ClassScreen(id: Text, edit tab: ClassTab = :interviews) at "/classes/{id}" in Shell {
  live class = await Server.classes.overview(id)
  live interviews = await Server.assignments.in_class(id)
  var is_renaming = false
  var is_setting_length = false

  <title>{@class.title}</title>
  <header>
    <hgroup>
      <h1><bdi>{@class.title}</bdi></h1>
      <p class="class-counts">
        "{@class.students.size.with_noun("student", "students")} · "
        {@interviews.size.with_noun("interview", "interviews")}
        <button class="ghost small" on.click={@is_renaming = true}>
          <Icon name={icons.pencil}/>"Rename"
        </button>
      </p>
      <p class="class-counts">
        <span class="story-length">"A story is {@class.story_length} words or more"</span>
        <button
          class="ghost small"
          aria-label="Change the story length"
          on.click={@is_setting_length = true}
        >
          <Icon name={icons.pencil}/>"Change"
        </button>
      </p>
    </hgroup>
    <p class="join-code">"Students join with the code " <code>{@class.join_code}</code></p>
  </header>
  if @is_renaming {
    <RenameDialog class_id={id} overview={@class} on.close={@is_renaming = false}/>
  }
  if @is_setting_length {
    <StoryLengthDialog class_id={id} overview={@class} on.close={@is_setting_length = false}/>
  }
  if @class.students.is_empty() and @interviews.is_empty() {
    <p class="empty">"Nobody has joined yet. Give your students the code above."</p>
  } else {
    <tabs.Tabs
      id="class"
      aria-label="Parts of the class"
      items={ClassTab.all}
      selected={@tab}
      on.select={@tab = value}
    >
      view label(item) { {item.title} }
    </tabs.Tabs>
    <tabs.Panel id="class">
      match @tab {
        :interviews => <ClassInterviews
          class_id={id}
          interviews={@interviews}
          students={@class.students}
        />
        :findings => <ClassFindings interviews={@interviews}/>
        :students => <Students class_id={id} students={@class.students}/>
      }
    </tabs.Panel>
  }
}

view RenameDialog(class_id: Str, overview: Overview, on.close) {
  var draft = Draft.of(overview.title)

  <dialog.Dialog aria-label="Rename the class" on.close={on.close()}>
    <form
      edits={edit @draft}
      key={class_id}
      on.submit={
        await Server.classes.rename(class_id, form)
        on.close()
      }
    >
      <h2>"Rename the class"</h2>
      <Field label="Name of the class" value={edit @draft} dir="auto" required autofocus/>
      <FormButtons accept="Save" on.cancel={on.close()}/>
    </form>
  </dialog.Dialog>
}

view StoryLengthDialog(class_id: Str, overview: Overview, on.close) {
  var draft = Draft.of(overview.story_length)

  <dialog.Dialog aria-label="Story length" on.close={on.close()}>
    <form
      edits={edit @draft}
      key={class_id}
      on.submit={
        await Server.classes.set_story_length(class_id, form)
        on.close()
      }
    >
      <h2>"Story length"</h2>
      <p class="muted">
        "An answer with at least this many words is a story. The findings of all this class's interviews follow it."
      </p>
      <Field
        label="Words, from 10 to 500"
        value={edit @draft}
        inputmode="numeric"
        required
        autofocus
      />
      <FormButtons accept="Save" on.cancel={on.close()}/>
    </form>
  </dialog.Dialog>
}
