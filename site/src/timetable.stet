// The dialog in which to choose a term.
import icons { Icon }
import widgets/dialog
import ./draft { Draft }
import ./editing
import ./my_terms { MyTerms }
import ./new_game
import ./play
import ./term_tile { TermTile }
import ./terms

pub view Timetable(just_saved: Text?, on.close) {
  fn draw(start: Draft) {
    editing.open(start)
    on.close()
  }

  <dialog.Dialog class="timetable" aria-label="Choose a term" on.close={on.close()}>
    <header>
      <h2>"Choose a term"</h2>
      <button class="ghost icon" aria-label="Close" on.click={on.close()}>
        <Icon name={icons.x}/>
      </button>
    </header>
    <p>
      "In these six, the class's steps are set so that you can win, whichever side you take. A Sleepy opponent is worth one star, a Sharp one two, and a Ruthless one three."
    </p>
    <div class="terms">
      for term in terms.all key term.title {
        <TermTile
          term={term}
          on.click={
            new_game.choose(:term(term))
            on.close()
          }
        />
      }
    </div>
    <div class="row new-terms">
      <button
        on.click={
          new_game.choose(:pop_quiz)
          on.close()
        }
      >
        <Icon name={icons.dices}/>
        "Pop quiz: make up a new calendar"
      </button>
      <button on.click={draw(Draft.blank())}><Icon name={icons.pencil}/>"Draw a term"</button>
      <button on.click={draw(Draft.copy_of(play.setup.term))}>
        <Icon name={icons.copy_plus}/>"Copy this term"
      </button>
    </div>
    <MyTerms just_saved={just_saved} on.close={on.close()}/>
  </dialog.Dialog>
}
