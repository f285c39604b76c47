// The parser makes one reading at a time, and asks a Choices wherever a phrase is ambiguous.
// Running it again with other answers makes the competing readings.

// What a question is about. This is the one place that orders the readings: the runs that differ
// from another in one more answer are tried by topic, in the order below, and within a topic in the
// order that the questions were asked. So a topic near the top has its other reading however many
// doubts come before it in the phrase. Each but the last is asked once or twice for a whole phrase.
pub type Topic =
  // Whether a "no" refuses every entry of a list.
  | refused_lists
  // Whether "no ground floor flats" refuses just some flats.
  | refusals
  // Whether the "Gardens" in "near Kew Gardens" is part of the place.
  | addresses
  // Whether "flats and houses" is a choice.
  | kind_lists
  // How many wishes the softeners take.
  | softeners
  | other

data Question { topic: Topic, option_count: Size }

// The answer to the `question`th question of a run.
data Answer { question: Size, option: Size }

// Every question gets option 0, the likeliest, apart from those in `answers`.
pub type Choices { answers: List<Answer> = [], questions: List<Question> = [] }

pub fn Choices.likeliest() -> Choices { Choices {} }

// Says that every question from here on gets its likeliest answer.
pub spec fn Choices.is_spent(self) -> Bool {
  every answer in @answers { answer.question < @questions.size }
}

// Returns which of `count` options to take.
pub fn Choices.pick(edit self, count: Size, topic: Topic = :other) -> Size {
  require count > 0
  claim if (old self).is_spent() { result == 0 and @is_spent() }

  if count == 1 { return 0 }
  question = @questions.size
  @questions.push(Question { topic, option_count: count })
  @answers.first_where(answer => answer.question == question)?.option else 0
}

// Answers a question of yes or no.
pub fn Choices.decide(edit self, likely: Bool, topic: Topic = :other) -> Bool {
  likely == (@pick(2, topic) == 0)
}

// After a run, returns up to `limit` runs that differ from it in one more answer. That answer comes
// after the others, so no run can be reached in two ways.
pub fn Choices.variations(self, limit: Int) -> List<Choices> {
  first = if @answers.last() is some(answer) { answer.question + 1 } else { 0 }
  later = List.filled_by(@questions.size - first, n => first + n)
  var runs = List<Choices>()
  for question in later.sorted_by(each => Int(@questions[each].topic)) {
    for option in 1..@questions[question].option_count {
      if runs.size >= limit { return runs }
      runs.push(Choices { answers: @answers + [Answer { question, option }] })
    }
  }

  runs
}
