fn first_level() -> Game { Game.new(game.levels, 0, 1 << 20) }

test "an answer that comes after a stop isn't taken for the next question's" {
  QuestionBox.ask(first_level(), :hint)
  stopped = QuestionBox.take_question() else panic("one was asked")
  QuestionBox.withdraw()
  QuestionBox.ask(first_level(), :call_doomed)
  QuestionBox.put_answer(stopped.answered())
  expect QuestionBox.take_answer() is none
}

test "only the latest question is answered, however the tasks take turns" {
  simulate(
    () => tasks.cancel_when(
      () => {
        for action in [Action.hint, Action.review] {
          QuestionBox.ask(first_level(), action)
          _ = tasks.sleep(0s)
          QuestionBox.withdraw()
        }

        QuestionBox.ask(first_level(), :call_doomed)
        :ok(answer) =
          changed.wait_for_item(() => QuestionBox.take_answer()) else panic("it's not canceled")
        expect answer.round().remark == :wrong_call
      },
      () => answer_questions(),
    )
  )
}
