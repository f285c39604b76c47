// The parser makes one reading at a time, and asks a Choices wherever a phrase is ambiguous.
// Running it again with other answers makes the competing readings.

// The answer to the `question`th question of a run.
data Answer { question: Size, option: Size }

// Every question gets option 0, the likeliest, apart from those in `answers`.
pub type Choices {
  answers: List<Answer> = [],
  option_counts: List<Size> = [],
  foremost: List<Int> = [],
  early: List<Int> = [],
}

pub fn Choices.likeliest() -> Choices { Choices {} }

// Says that every question from here on gets its likeliest answer.
pub spec fn Choices.is_spent(self) -> Bool {
  every answer in @answers { answer.question < @option_counts.size }
}

// Returns which of `count` options to take.
pub fn Choices.pick(edit self, count: Size) -> Size {
  require count > 0
  claim if (old self).is_spent() { result == 0 and @is_spent() }

  if count == 1 { return 0 }
  question = @option_counts.size
  @option_counts.push(count)
  @answers.first_where(answer => answer.question == question)?.option else 0
}

// Answers a question of yes or no.
pub fn Choices.decide(edit self, likely: Bool) -> Bool { likely == (@pick(2) == 0) }

// Answers a question of yes or no. The runs that differ on such questions are the first variations,
// so they're tried however many other questions came before.
pub fn Choices.decide_foremost(edit self, likely: Bool) -> Bool {
  @foremost.push(@option_counts.size)
  @decide(likely)
}

// Does the same for a question whose run comes directly after those.
pub fn Choices.decide_early(edit self, likely: Bool) -> Bool { likely == (@pick_early(2) == 0) }

// Returns which of `count` options to take, for such a question.
pub fn Choices.pick_early(edit self, count: Size) -> Size {
  if count > 1 { @early.push(@option_counts.size) }
  @pick(count)
}

// After a run, returns up to `limit` runs that differ from it in one more answer. That answer comes
// after the others, so no run can be reached in two ways.
pub fn Choices.variations(self, limit: Int) -> List<Choices> {
  first = if @answers.last() is some(answer) { answer.question + 1 } else { 0 }
  questions = List.filled_by(@option_counts.size - first, n => first + n)
  var runs = List<Choices>()
  for question in questions.sorted_by(each => (not @foremost.has(each), not @early.has(each))) {
    for option in 1..@option_counts[question] {
      if runs.size >= limit { return runs }
      runs.push(Choices { answers: @answers + [Answer { question, option }] })
    }
  }

  runs
}
