// The terms in which the claims on a key's age are stated. They say what could really have happened
// at the far end of the link to the terminal, and know nothing of how a date is worked out.
//
// The link keeps its order, but may hold anything up for any time, and may lose questions or
// answers.

// Columns count from 0.
pub data Question { column: Int, asked_at: Duration }

pub spec data Answer { column: Int, questions_so_far: Int }

// Whether each answer could be to the question whose position is in `sources`. The terminal answers
// in order, and at most once. It reports the column that was asked about, or less if it's too
// narrow.
pub spec fn could_answer(answers: [Answer], questions: [Question], sources: [Int]) -> Bool {
  sources.size >= answers.size and every k in 0..answers.size {
    0 <= sources[k] < min(answers[k].questions_so_far, questions.size)
      and (k == 0 or sources[k - 1] < sources[k])
      and answers[k].column <= questions[sources[k]].column
  }
}

// Whether a key that came behind `count` answers could have been typed at `time`. The terminal had
// sent those by then, so their questions had been asked.
pub spec fn could_follow(
  time: Duration,
  count: Int,
  questions: [Question],
  sources: [Int],
) -> Bool {
  count <= sources.size and every k in 0..count {
    0 <= sources[k] < questions.size and questions[sources[k]].asked_at <= time
  }
}

// Whether a key that came behind `count` of the answers can't have been typed before `date`,
// whichever questions they were really to.
pub spec fn is_safe_date(
  date: Duration,
  count: Int,
  answers: [Answer],
  questions: [Question],
) -> Bool {
  every sources: List<Int>, typed_at: Duration {
    if could_answer(answers, questions, sources)
        and could_follow(typed_at, count, questions, sources) {
      date <= typed_at
    }
  }
}

// These terms do rule something out. An answer that may be to the first of two questions can't date
// a key by the second, as it would seem to if both were about one column.
pub proof fn a_late_answer_is_unsafe() {
  spec questions = [Question { column: 0, asked_at: 1s }, Question { column: 0, asked_at: 2s }]
  spec answers = [Answer { column: 0, questions_so_far: 2 }]
  claim not is_safe_date(2s, 1, answers, questions)

  spec sources: List<Int> = [0]
  prove could_answer(answers, questions, sources) and could_follow(1s, 1, questions, sources)
}
