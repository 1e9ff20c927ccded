// Asks for a guess, and then says how it turned out.
import ../lab
import ../lesson/question { Answer, Question }
import ./sight { Cover }
import ./track { Track }

// The children explain the answer, so they're held back until the guess has been tried.
pub view Quiz(children: view()) {
  if lab.answer is some(answer) {
    <Result answer={answer}/>
    children()
  } else if lab.open_question is some(question) {
    <Guess question={question}/>
  }
  <Cover/>
}

view Guess(question: Question) {
  <form
    class="quiz"
    on.submit={
      lab.try_guess()
      Window.focus("result")
      sight.show_picture("try-guess")
    }
  >
    <label for="guess">"Where will it stop recovering then?"</label>
    <div class="guess">
      <Track
        id="guess"
        class="track"
        min="0"
        max="180"
        aria-valuetext="{lab.guess}°"
        amount={lab.guess}
        on.adjust={lab.set_guess(value)}
      />
      <strong>"{lab.guess}°"</strong>
    </div>
    <small>"We’ll make the change, pull the ship over to your guess, and let go."</small>
    <button id="try-guess" class="primary">{question.action}</button>
  </form>
}

view Result(answer: Answer) {
  <div id="result" class="quiz" class.close={answer.is_close()} tabindex="-1">
    <strong>"With that change, it stops recovering at {answer.limit}°."</strong>
    <span>{answer.report()}</span>
  </div>
}
