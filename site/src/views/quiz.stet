// Asks for a guess, and then says how it turned out.
import page
import ../lab
import ../lesson/question { Answer, Question }
import ./track { Track }

// Where the button was, just after the page has scrolled away from it. That place is covered, or
// the second half of a double tap would seize the ship.
var covered: page.Rect? = none

action show_picture() {
  overlap if running

  button = page.rect("#try-guess")

  // The report's focus may scroll the page too, so the picture is measured after that.
  await next_draw()
  picture = page.rect("#picture") else panic("the scene is always drawn")
  (_, height) = Window.size()
  if picture.y >= 0.0 and picture.y + picture.height <= F64(height) { return }

  Window.scroll_into_view("picture")
  @covered = button
  await sleep(500ms)
  @covered = none
}

// The children explain the answer, so they're held back until the guess has been tried.
pub view Quiz(children: view()) {
  if lab.answer is some(answer) {
    <Result answer={answer}/>
    children()
  } else if lab.open_question is some(question) {
    <Guess question={question}/>
  }
  if @covered is some(place) {
    <div
      class="cover"
      style.left="{place.x}px"
      style.top="{place.y}px"
      style.width="{place.width}px"
      style.height="{place.height}px"
      on.mousedown.prevent={}
    ></div>
  }
}

view Guess(question: Question) {
  <form
    class="quiz"
    on.submit={
      lab.try_guess()
      Window.focus("result")
      show_picture()
    }
  >
    <label for="guess">"Where will it stop recovering then?"</label>
    <div class="guess">
      <Track
        id="guess"
        class="track"
        min="0"
        max="180"
        aria-valuetext="{lab.guess}°"
        amount={lab.guess}
        on.adjust={lab.set_guess(value)}
      />
      <strong>"{lab.guess}°"</strong>
    </div>
    <small>"We’ll make the change, pull the ship over to your guess, and let go."</small>
    <button id="try-guess" class="primary">{question.action}</button>
  </form>
}

view Result(answer: Answer) {
  <div id="result" class="quiz" class.close={answer.is_close()} tabindex="-1">
    <strong>"With that change, it stops recovering at {answer.limit}°."</strong>
    <span>{answer.report()}</span>
  </div>
}
