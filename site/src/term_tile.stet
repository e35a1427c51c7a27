// The button for one term in Terms, with a picture of its calendar and its stars.
import icons { Icon }
import ./game { Side }
import ./layout { Layout }
import ./opponent { Skill }
import ./play
import ./saves
import ./terms { Term }
import ./wording

pub view TermTile(term: Term, ...button) {
  <button class="plain term" aria-current={term == play.setup.term} ...>
    <Thumbnail term={term}/>
    <b>{term.title}</b>
    <small>"{term.calendar().days} days, {Int(term.rounds).with_noun("round", "rounds")}"</small>
    for side in Side.all if not term.is_drawn() {
      earned = saves.progress.stars(term, side)
      <span class="record">
        {wording.side_name(side)}
        <span class="stars" role="img" aria-label={earned.with_noun("star", "stars")}>
          for skill in Skill.all {
            <Icon name={icons.star} class.earned={skill.stars <= earned}/>
          }
        </span>
      </span>
    }
  </button>
}

view Thumbnail(term: Term) {
  live calendar = term.calendar()
  live grid = Layout { days: @calendar.days, is_tall: false }

  <svg class="thumbnail" viewBox="0 20 {@grid.size().text()}" aria-hidden="true">
    for index, route in @calendar.routes() key index { <path d={@grid.path(route)}/> }
    for spot in @calendar.stops() key spot.index() {
      center = @grid.center(spot)
      <circle class.date={@calendar.cell(spot) == :date} cx={center.x} cy={center.y} r="30"/>
    }
  </svg>
}
