// Why a course never teaches a family twice.
part of course

proof fn never_repeats(
  lesson: Lesson,
  taught: [Usage],
  lexicon: Lexicon,
  goal: Goal,
  max_to_teach: Int,
) {
  require max_to_teach >= 0, is_planned_rightly(lesson, taught, lexicon, goal, max_to_teach)
  claim repeats_nothing(lesson, taught, lexicon)

  prove every usage in lesson.assessed.to_teach {
    every earlier in taught { not teaching.teaches(earlier, usage, lexicon) }
  } by {
    if lesson.assessed.text.usages.first_where(each => each == usage) is some(same) {
      prove not teaching.teaches(earlier, same, lexicon)
      ignores_order_of_forms(earlier, usage, same, lexicon)
    }
  }
}

proof fn ignores_order_of_forms(earlier: Usage, first: Usage, second: Usage, lexicon: Lexicon) {
  require first == second
  claim if teaching.teaches(earlier, first, lexicon) { teaching.teaches(earlier, second, lexicon) }
}
