// How much a paste may add. The page asks before it shows a preview, so that nobody is offered
// pairs that the server would refuse.
import json { Json }
import ./pairs { max_questions, Pair, question_limit }
import ./pasting { Problem }

// What `transcript.add_several` is sent. The server takes no request of more than
// `max_request_size` bytes.
data Request { id: Text, said: List<Pair> }

Request is Json

const max_request_size = 2_000_000

pub fn check(said: [Pair], interview_id: Str, saved_count: Int) {
  total = saved_count + said.size
  if total > max_questions {
    fail Problem { message: "{question_limit}, and these would make {total}." }
  }

  if json.encode(Request { id: interview_id, said }).size > max_request_size {
    fail Problem { message: "That's over 2 MB, so paste it in parts." }
  }
}
