// One interview, as its interviewer and its instructor see it.
import ../../src/interviews
import ../../src/transcript
import ./interview_header { InterviewHeader }
import ./layout { Shell }
import ./transcript_view { Transcript }

view InterviewScreen(id: Text) at "/interviews/{id}" in Shell {
  live interview = await Server.interviews.one(id)
  live exchanges = await Server.transcript.exchanges(id)

  <title>{@interview.details.title}</title>
  <InterviewHeader interview={@interview}/>
  <Transcript interview={@interview} exchanges={@exchanges}/>
}
