// One sitting of up to ten tickets.
import ./course { Course }
import ./dealer { Pace, Question }
import ./learner { Learner }
import ./tickets { Ticket }
import ./verdict { Answer, Verdict, judge }

pub const shift_length = 10

pub data Outcome { ticket: Ticket, answer: Answer, verdict: Verdict, was_timed: Bool }

// A paused shift has put its ticket away, so that a pause can't be used to look the answer up.
pub type Stage = asking(Question) | answered(Outcome) | paused | over

pub type Shift {
  pub readonly pace: Pace,
  pub readonly outcomes: List<Outcome> = [],
  pub readonly stage: Stage = :paused,
}
  claim @outcomes.size + (if @stage is :asking(_) { 1 } else { 0 }) <= shift_length

pub fn Shift.new(pace: Pace) -> Shift {
  claim result.pace == pace and result.outcomes.is_empty() and result.stage is :paused

  Shift { pace }
}

// Deals the next ticket, or ends the shift. It can't be used to skip a ticket.
pub fn Shift.go_on(edit self, course: Course, learner: Learner, now: Moment, seed: Int) {
  claim @outcomes == old @outcomes and @pace == old @pace
  claim if (old @stage) is :asking(_) | :over { @stage == old @stage }

  // It asks just what the dealer deals, and only ends after ten tickets or when there's no more.
  claim if (old @stage) is :paused | :answered(_) {
    answered = @outcomes.map(outcome => outcome.ticket.route)
    if @outcomes.size == 10 {
      @stage is :over
    } else if dealer.deal(course, learner, @pace, answered, now, seed) returns dealt {
      if dealt is some(question) { @stage == :asking(question) } else { @stage is :over }
    }
  }

  if @stage is :asking(_) | :over { return }
  @stage = :over
  if @outcomes.size == shift_length { return }
  asked = @outcomes.map(outcome => outcome.ticket.route)
  if dealer.deal(course, learner, @pace, asked, now, seed) is some(question) {
    @stage = :asking(question)
  }
}

// Returns none if no ticket is open, as when a click and the clock's end come together.
pub fn Shift.answer(edit self, given: Answer, elapsed: Duration) -> Outcome? {
  claim (result is not none) == ((old @stage) is :asking(_))
  claim @pace == old @pace

  // An answer is kept once, and with no ticket open, nothing changes.
  claim if result is some(outcome) {
    @stage == :answered(outcome) and @outcomes == old @outcomes + [outcome]
  } else {
    self == old self
  }

  // It's an answer to the open ticket, and it was timed exactly if that had a clock.
  claim if (old @stage) is :asking(question) and result is some(outcome) {
    outcome.ticket == question.ticket and outcome.was_timed == (question.time_limit is not none)
  }

  // A browser may run the clock's timer late, but an answer after the limit still doesn't count.
  claim if (old @stage) is :asking(question) and result is some(outcome) {
    if question.time_limit is some(limit) and elapsed > limit {
      outcome.verdict == :too_slow
    } else {
      outcome.verdict == judge(question.ticket.route, given)
    }
  }

  :asking(question) = copy @stage else return none
  is_late = question.time_limit is some(limit) and elapsed > limit
  answer: Answer = if is_late { :out_of_time } else { given }
  outcome = Outcome {
    ticket: question.ticket,
    answer,
    verdict: judge(question.ticket.route, answer),
    was_timed: question.time_limit is not none,
  }

  @outcomes.push(outcome)
  @stage = :answered(outcome)
  outcome
}

// Only a clock needs stopping, so any other ticket stays open.
pub fn Shift.pause(edit self) {
  claim @outcomes == old @outcomes and @pace == old @pace
  claim if (old @stage) is :asking(question) and question.time_limit is not none {
    @stage is :paused
  } else {
    @stage == old @stage
  }

  if @stage is :asking(question) and question.time_limit is not none { @stage = :paused }
}

pub fn Shift.end(edit self) {
  claim @stage is :over and @outcomes == old @outcomes

  @stage = :over
}

pub fn Shift.count(self, verdict: Verdict) -> Int { @outcomes.count(it => it.verdict == verdict) }
