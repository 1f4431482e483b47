part of questions

spec fn Question.takes_wrong_choices_from(self, own: [Word], everyday: [Word]) -> Bool {
  @choices.size == 4
    and @choices.all_distinct(choice => choice)
    and @choices.has(@right.word)
    and every choice in @choices {
      choice == @right.word or own.has(choice) or everyday.has(choice)
    }
}

proof fn same_words_are_asked(questions: [Question], asked: [RightWord]) {
  require questions.map(question => question.right) == asked
  claim every question in questions { asked.has(question.right) }
  claim every right in asked {
    any question in questions { question.right == right }
  }

  claim asked_going(questions, :forward) == asked.count(right => right.side == :forward)
  claim asked_going(questions, :back) == asked.count(right => right.side == :back)
}
