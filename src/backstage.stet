// Runs the solver on a helper thread, so that the screen still answers keys. The solver works on a
// copy of the game, so one that's stopped leaves no trace in the real one.
import cores
import tasks
import ./game { Game }
import ./round { Action }

// Woken when a question is asked, withdrawn or answered.
pub const changed = tasks.Notify.new()

// Where the screen leaves a question, and picks up the game as it is after the answer.
pub shared port QuestionBox = Contents {
  ask,
  withdraw,
  take_answer,
  take_question,
  is_awaited,
  put_answer,
}

default QuestionBox = Contents {}

pub type Question { game: Game, action: Action }

type Contents {
  question: Question? = none,
  is_wanted: Bool = false,  // The question that was last taken is still the one to answer.
  answer: Game? = none,
}

fn Contents.ask(edit self, take game: Game, action: Action) {
  self = Contents { question: Question { game, action } }
  changed.wake_all()
}

fn Contents.withdraw(edit self) {
  self = Contents {}
  changed.wake_all()
}

fn Contents.take_answer(edit self) -> Game? { @answer.take() }

fn Contents.take_question(edit self) -> Question? {
  @is_wanted = @question is not none
  @question.take()
}

fn Contents.is_awaited(self) -> Bool { @is_wanted }

fn Contents.put_answer(edit self, take game: Game) {
  if not @is_wanted { return }
  self = Contents { answer: game }
  changed.wake_all()
}

// Answers questions until its task is canceled. One search ends before the next begins, since each
// may use all of the memory limit.
pub fn answer_questions() {
  while changed.wait_for_item(() => QuestionBox.take_question()) is :ok(question) {
    answer = tasks.cancel_when(
      () => cores.compute(() => question.answered()),
      () => { _ = changed.wait_until(() => not QuestionBox.is_awaited()) },
    )

    if answer is some(game) { QuestionBox.put_answer(game) }
  }
}

pub fn Question.answered(self) -> Game {
  var game = @game
  game.apply(@action)
  game
}
