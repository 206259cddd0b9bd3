// One interview, as its interviewer and its instructor see it.
import widgets/tabs
import ../../src/interviews
import ../../src/transcript
import ./findings_view { Findings }
import ./interview_header { InterviewHeader }
import ./layout { Shell }
import ./transcript_view { Transcript }

pub table InterviewTab | title: Str {
  transcript           | "Transcript"
  findings             | "Findings"
}

view InterviewScreen(
  id: Text,
  edit tab: InterviewTab = :transcript,
) at "/interviews/{id}" in Shell {
  live interview = await Server.interviews.one(id)
  live exchanges = await Server.transcript.exchanges(id)

  <title>{@interview.details.title}</title>
  <InterviewHeader interview={@interview}/>
  <tabs.Tabs
    id="interview"
    aria-label="Parts of the interview"
    items={InterviewTab.all}
    selected={@tab}
    on.select={@tab = value}
  >
    view label(item) { {item.title} }
  </tabs.Tabs>
  <tabs.Panel id="interview">
    // The transcript is only hidden, so that a look at the findings loses nothing that's half
    // typed.
    <div hidden={@tab is not :transcript}>
      <Transcript interview={@interview} exchanges={@exchanges}/>
    </div>
    if @tab is :findings {
      <Findings exchanges={@exchanges} story_length={@interview.story_length}/>
    }
  </tabs.Panel>
}
