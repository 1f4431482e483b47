part of questions

spec fn RightWord.can_be_asked(self, lines: [Line]) -> Bool {
  can_be_offered(@word)
    and is_in(@word, joined(lines))
    and appears_going(@word, lines, @side)
    and not appears_going(@word, lines, @side.other())
}

spec fn words_going(asked: [RightWord], side: Side) -> Int {
  asked.count(right => right.side == side)
}

spec fn Question.takes_wrong_choices_from(self, own: [Word], everyday: [Word]) -> Bool {
  @choices.size == 4
    and @choices.all_distinct(choice => choice)
    and @choices.has(@right.word)
    and every choice in @choices {
      choice == @right.word or own.has(choice) or everyday.has(choice)
    }
}

proof fn same_words_are_asked(questions: [Question], asked: [RightWord]) {
  require questions.map(question => question.right) == asked
  claim every question in questions { asked.has(question.right) }
  claim every right in asked {
    any question in questions { question.right == right }
  }
}
