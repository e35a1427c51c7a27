// The dialog in which to choose a term.
import icons { Icon }
import widgets/dialog
import ./draft { Draft }
import ./editing
import ./game { Side }
import ./layout { Layout }
import ./my_terms { MyTerms }
import ./new_game
import ./opponent { Skill }
import ./play
import ./saves
import ./terms { Term }
import ./wording

pub view Timetable(just_saved: Text?, on.close) {
  fn draw(start: Draft) {
    editing.open(start)
    on.close()
  }

  <dialog.Dialog class="timetable" aria-label="Choose a term" on.close={on.close()}>
    <header>
      <h2>"Choose a term"</h2>
      <button class="ghost icon" aria-label="Close" on.click={on.close()}>
        <Icon name={icons.x}/>
      </button>
    </header>
    <p>
      "In these six, the class's steps are set so that you can win, whichever side you take. A Sleepy opponent is worth one star, a Sharp one two, and a Ruthless one three."
    </p>
    <div class="terms">
      for term in terms.all key term.title {
        <TermTile
          term={term}
          on.click={
            new_game.choose(:term(term))
            on.close()
          }
        />
      }
    </div>
    <div class="row new-terms">
      <button
        on.click={
          new_game.choose(:pop_quiz)
          on.close()
        }
      >
        <Icon name={icons.dices}/>
        "Pop quiz: make up a new calendar"
      </button>
      <button on.click={draw(Draft.blank())}><Icon name={icons.pencil}/>"Draw a term"</button>
      <button on.click={draw(Draft.copy_of(play.setup.term))}>
        <Icon name={icons.copy_plus}/>"Copy this term"
      </button>
    </div>
    <MyTerms just_saved={just_saved} on.close={on.close()}/>
  </dialog.Dialog>
}

pub view TermTile(term: Term, ...button) {
  <button class="plain term" aria-current={term == play.setup.term} ...>
    <Thumbnail term={term}/>
    <b>{term.title}</b>
    <small>"{term.calendar().days} days, {Int(term.rounds).with_noun("round", "rounds")}"</small>
    for side in Side.all if not term.is_drawn() {
      earned = saves.progress.stars(term, side)
      <span class="record">
        {wording.side_name(side)}
        <span class="stars" role="img" aria-label={earned.with_noun("star", "stars")}>
          for skill in Skill.all {
            <Icon name={icons.star} class.earned={skill.stars <= earned}/>
          }
        </span>
      </span>
    }
  </button>
}

view Thumbnail(term: Term) {
  live calendar = term.calendar()
  live grid = Layout { days: @calendar.days, is_tall: false }

  <svg class="thumbnail" viewBox="0 20 {@grid.size().text()}" aria-hidden="true">
    for index, route in @calendar.routes() key index { <path d={@grid.path(route)}/> }
    for spot in @calendar.stops() key spot.index() {
      center = @grid.center(spot)
      <circle class.date={@calendar.cell(spot) == :date} cx={center.x} cy={center.y} r="30"/>
    }
  </svg>
}
