// Dates the keys by asking the terminal where its cursor is, many times a second. The answers share
// one ordered stream with the keys, so a key that follows an answer was typed after that question
// was asked. That exposes a backlog wherever it built up, even in a network link.
import ./link { Answer, Question, could_answer, is_safe_date }

const period = 25ms
const first_patience = 1s

// The cursor is put on the second row, since an answer about the first row reads as F3.
pub const row = 1

pub type Probes {
  pub readonly has_answered: Bool = false,
  // The keys that arrive from now on weren't typed before this.
  pub readonly confirmed: Duration? = none,
  asked_at: Duration? = none,
  // How many questions have been asked since the last was answered. Each is about a column of its
  // own, so that a late answer can't pass for the answer to a later question.
  unanswered: Size = 0,
  // How long to wait before asking again. It doubles, so the columns never run out.
  patience: Duration = 0s,
  // Every question so far, and every position that the terminal has reported on their row.
  pub readonly questions: ProofOnly<List<Question>> = proof_only([]),
  pub readonly answers: ProofOnly<List<Answer>> = proof_only([]),
}
  // However long the link holds things up, no key from now on was typed before `confirmed`.
  claim if @confirmed is some(date) { is_safe_date(date, @answers.size, @answers, @questions) }

  // The open questions are the latest, and have a column each.
  claim @unanswered <= @questions.size
  claim every i in @questions.size - @unanswered..@questions.size {
    @questions[i].column == i - (@questions.size - @unanswered)
  }

  claim @asked_at == @questions.last()?.asked_at
  claim every answer in @answers { answer.questions_so_far <= @questions.size }

  // No answer to any of the others can still come, and no real answer has been passed over.
  claim every sources: List<Int> {
    if could_answer(@answers, @questions, sources) {
      if @answers.size == 0 {
        @unanswered == @questions.size
      } else {
        @has_answered and sources[@answers.size - 1] + 1 >= @questions.size - @unanswered
      }
    }
  }

pub fn Probes.new() -> Probes { Probes {} }

// Returns the bytes of a question, if one is due. They leave the cursor where it was.
pub fn Probes.ask(edit self, now: Duration) -> Text? {
  claim if result is some(text) {
    text == question(old @unanswered)
      and @questions == old @questions + [Question { column: old @unanswered, asked_at: now }]
  } else {
    @questions == old @questions
  }

  claim @answers == old @answers

  wait = if @unanswered == 0 { period } else { @patience }
  if @asked_at is some(asked) and now - asked < wait { return none }

  @patience = if @unanswered == 0 { first_patience } else { @patience * 2 }
  @asked_at = now
  column = @unanswered
  @unanswered += 1
  @questions = proof_only(@questions + [Question { column, asked_at: now }])
  question(column)
}

fn question(column: Size) -> Text { "\u{1b}7\u{1b}[{row + 1};{column + 1}H\u{1b}[6n\u{1b}8" }

// Takes a cursor position that the terminal reported, counting from 0.
pub fn Probes.hear(edit self, column: Int, answered_row: Int) {
  spec answer = Answer { column, questions_so_far: (old @questions).size }
  claim @questions == old @questions
  claim @answers == if answered_row == row { old @answers + [answer] } else { old @answers }

  // The answer to the latest question does date the keys behind it.
  claim if answered_row == row and old @unanswered > 0 and @questions.last() is some(latest) {
    if column == latest.column { @confirmed == latest.asked_at }
  }

  if answered_row != row { return }
  @answers = proof_only(@answers + [answer])
  if column >= @unanswered { return }

  @has_answered = true
  if column == @unanswered - 1 {
    @confirmed = @asked_at
    @unanswered = 0
  }
}

// Whether an answer is on its way, which the shell would get if the relay ended now.
pub fn Probes.expects_answer(self) -> Bool { @has_answered and @unanswered > 0 }

test "one question is open at a time, and is asked again ever more slowly" {
  var probes = Probes {}
  expect probes.ask(0s) == "\u{1b}7\u{1b}[2;1H\u{1b}[6n\u{1b}8"
  expect probes.ask(999ms) is none
  expect probes.ask(1s) == "\u{1b}7\u{1b}[2;2H\u{1b}[6n\u{1b}8"
  expect probes.ask(2999ms) is none and probes.ask(3s) is not none
}

test "an answer confirms the time of its question" {
  var probes = Probes {}
  _ = probes.ask(5s)
  probes.hear(0, 1)
  expect probes.confirmed == 5s and not probes.expects_answer()
  expect probes.ask(5024ms) is none and probes.ask(5025ms) is not none and probes.expects_answer()
}

test "a late answer isn't taken for a later question's" {
  var probes = Probes {}
  _ = probes.ask(0s)
  _ = probes.ask(1s)
  probes.hear(0, 1)
  expect probes.has_answered and probes.confirmed is none
  probes.hear(1, 1)
  expect probes.confirmed == 1s
}

test "a position that nobody asked about is ignored" {
  var probes = Probes {}
  probes.hear(0, 1)
  _ = probes.ask(0s)
  probes.hear(0, 23)
  probes.hear(7, 1)
  expect not probes.has_answered
}
