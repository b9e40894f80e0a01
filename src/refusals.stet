// The wording for a diagram that has been read, but can't be checked.
import ./doubt { AnswerInDoubt }
import ./latest { RepeatedRequest }
import ./problem { Problem }

pub fn no_operation() -> Problem {
  Problem { line: none, message: "there's no operation to check, such as '> delay ROW by 2'" }
}

pub fn unread_row(name: Str, line: Int) -> Problem {
  Problem { line, message: "no operation names the row '{name}', so a '>' line may be missing" }
}

pub fn wait_too_long(line: Int) -> Problem {
  Problem { line, message: "the wait would go past moment {Int.max_value()}" }
}

pub fn repeated_request(request: RepeatedRequest, line: Int) -> Problem {
  Problem {
    line,
    message: "two requests are marked '{request.mark}', so a reply could answer either",
  }
}

pub fn answer_in_doubt(reply: AnswerInDoubt, line: Int) -> Problem {
  Problem {
    line,
    message: "the reply '{reply.mark}' at moment {reply.at} could answer a retry or be the late one "
      + "to a canceled click, so give the retry a mark of its own, "
      + "and give the order's later clicks that mark too",
  }
}
