// One interview, as its interviewer and its instructor see it.
import ../../src/interviews
import ./interview_header { InterviewHeader }
import ./layout { Shell }

view InterviewScreen(id: Text) at "/interviews/{id}" in Shell {
  live interview = await Server.interviews.one(id)

  <title>{@interview.details.title}</title>
  <InterviewHeader interview={@interview}/>
}
