// The dialog in which to choose a term.
import icons { Icon }
import ./draft { Draft }
import ./editing
import ./my_terms { MyTerms }
import ./new_game
import ./play
import ./term_tile { TermTile }
import ./terms
import ./titled_dialog { TitledDialog }

pub view Timetable(just_saved: Text?, on.close) {
  fn draw(start: Draft) {
    editing.open(start)
    on.close()
  }

  <TitledDialog class="timetable" title="Choose a term" on.close={on.close()}>
    <p>
      "In these six, the class's steps are set so that you can win, whichever side you take. A Sleepy opponent is worth one star, a Sharp one two, and a Ruthless one three."
    </p>
    <div class="terms">
      for term in terms.all key term.title {
        <TermTile
          term={term}
          on.click={
            new_game.choose(:term(term))
            on.close()
          }
        />
      }
    </div>
    <div class="row new-terms">
      <button
        on.click={
          new_game.choose(:pop_quiz)
          on.close()
        }
      >
        <Icon name={icons.dices}/>
        "Pop quiz: make up a new calendar"
      </button>
      <button on.click={draw(Draft.blank())}><Icon name={icons.pencil}/>"Draw a term"</button>
      <button on.click={draw(Draft.copy_of(play.setup.term))}>
        <Icon name={icons.copy_plus}/>"Copy this term"
      </button>
    </div>
    <MyTerms just_saved={just_saved} on.close={on.close()}/>
  </TitledDialog>
}
