// Who can come at one of a poll's times, and whether the poll could close on it.
import ./schedule { Answer, Span }

// An answer is suspended while its owner is booked for a meeting that overlaps it.
pub data Reply { key person_id: Text, is_required: Bool, answer: Answer?, is_suspended: Bool }

pub fn accepts(answer: Answer?) -> Bool { answer is some(:yes | :if_necessary) }

pub fn Reply.can_come(self) -> Bool { accepts(@answer) and not @is_suspended }
pub fn Reply.cannot_come(self) -> Bool { @answer == :no or @is_suspended }

pub data Turnout { span: Span, replies: List<Reply> }

pub fn Turnout.reply_of(self, person_id: Str) -> Reply? {
  @replies.first_where(it => it.person_id == person_id)
}

// The people whom closing on this time would book.
pub fn Turnout.attendees(self) -> List<Text> {
  claim every id: Text {
    result.has(id) == any reply in @replies { reply.person_id == id and reply.stands() }
  }

  @replies.filter(it => it.can_come()).map(it => it.person_id)
}

pub table Verdict | is_workable: Bool {
  agreed          | true  // Everyone who is required can come.
  waiting         | true  // Someone who is required has yet to answer.
  ruled_out       | false
  passed          | false
}

pub fn Turnout.verdict(self, now: Moment) -> Verdict {
  claim (result == :passed) == (@span.start <= now)

  // Nobody is offered a time to book that would leave out someone required.
  claim (result == :agreed)
    == (now < @span.start
      and (any reply in @replies { reply.stands() })
      and every reply in @replies { reply.stands() or not reply.is_required })

  // The condition holds of every real turnout, since only an answer can be suspended.
  claim if every reply in @replies { reply.answer is not none or not reply.is_suspended } {
    result.is_workable
      == (now < @span.start
        and (any reply in @replies { reply.stands() or reply.answer is none })
        and every reply in @replies {
          reply.stands() or reply.answer is none or not reply.is_required
        })
  }

  if @span.start <= now { return :passed }
  if @replies.any(it => it.is_required and it.cannot_come()) { return :ruled_out }
  if @replies.any(it => it.is_required and it.answer is none) { return :waiting }
  if @replies.any(it => it.can_come()) { return :agreed }

  // Nobody is required, but a meeting still needs someone.
  if @replies.any(it => it.answer is none) { :waiting } else { :ruled_out }
}

// ## For proofs

spec fn Reply.stands(self) -> Bool { @answer is some(:yes | :if_necessary) and not @is_suspended }
