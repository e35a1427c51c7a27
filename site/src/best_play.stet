// The editor's line that says how many steps the class needs.
import worker
import ./desk_frame { Thinking }
import ./draft { Draft }
import ./heavy
import ./terms { Term }
import ./wording

pub view BestPlay(current: Draft) {
  // Neither the title nor the chosen steps can change the answer.
  live question = Draft { ..current, title: "", steps: 1 }.term()

  // An answer is kept with its question, so that it never shows for another. There are no steps if
  // a worker couldn't be loaded, since searching on the page itself would hold up the drawing.
  var answer: (Term, u8?)? = none

  task work_out {
    run while current.calendar.has_a_way()
    restart on @question

    asked = @question
    @answer = (asked, await worker.run(() => heavy.fewest_steps(asked)))
  }

  if not current.calendar.has_a_way() {
    <h2>"There's no way through this term"</h2>
  } else if @answer is some((asked, found)) and asked == @question {
    <h2>
      match found {
        some(steps) => "{wording.best_play(steps)}"
        none => "The steps needed couldn't be worked out"
      }
    </h2>
  } else {
    <Thinking>"Working out what the class needs…"</Thinking>
  }
}
