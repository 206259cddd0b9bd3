// One interview, as its interviewer and its instructor see it.
import widgets/tabs
import ../../src/interviews
import ../../src/transcript
import ./findings_view { Findings }
import ./interview_header { InterviewHeader }
import ./layout { Shell }
import ./ruling_dialog { RulingDialog }
import ./transcript_view { Transcript }

pub table InterviewTab | title: Str {
  transcript           | "Transcript"
  findings             | "Findings"
}

view InterviewScreen(
  id: Text,
  edit tab: InterviewTab = :transcript,
) at "/interviews/{id}" in Shell {
  live interview = await Server.interviews.one(id)
  live exchanges = await Server.transcript.exchanges(id)
  var ruling_on: Text? = none

  <title>{@interview.details.title}</title>
  <InterviewHeader interview={@interview}/>
  <tabs.Tabs
    id="interview"
    aria-label="Parts of the interview"
    items={InterviewTab.all}
    selected={@tab}
    on.select={@tab = value}
  >
    view label(item) { {item.title} }
  </tabs.Tabs>
  <tabs.Panel id="interview">
    // The transcript is only hidden, so that a look at the findings loses nothing that's half
    // typed.
    <div hidden={@tab is not :transcript}>
      <Transcript interview={@interview} exchanges={@exchanges} on.rule={@ruling_on = value}/>
    </div>
    if @tab is :findings {
      <Findings
        exchanges={@exchanges}
        story_length={@interview.story_length}
        may_rule={not @interview.is_mine}
        on.rule={@ruling_on = value}
      />
    }
  </tabs.Panel>
  if @ruling_on is some(question_id) {
    <RulingDialog
      interview_id={id}
      exchanges={@exchanges}
      question_id={question_id}
      on.close={@ruling_on = none}
    />
  }
}
