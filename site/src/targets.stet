// The buttons that lie over the board, one for each move that can be made there.
import icons { Icon }
import ./board_button { BoardButton, CardReach, Knob, RouteReach, SignKnob }
import ./game { Game, Move }
import ./layout { Layout, Point, card_height, card_width }
import ./move_controls
import ./play
import ./turns
import ./wording

pub view Targets(position: Game, grid: Layout) {
  live routes = position.calendar.routes()
  live offered = position.tries().filter(move => is_offered(position, move))

  for move in @offered key wording.command(move) {
    is_allowed = position.refusal(move) is none
    match move {
      :add_date(spot) => <Target move={move} at={grid.center(spot)} is_allowed={is_allowed}>
        <CardReach/>
        if is_allowed {
          <SignKnob transform="translate({card_width / 2.0 - 4.0} {4.0 - card_height / 2.0})"/>
        }
      </Target>
      :add_fork(spot) => <Target move={move} at={grid.center(spot)} is_allowed={is_allowed}>
        <CardReach is_gap={true}/>
        <Icon class="fork" name={icons.split} x="-10" y="-10" width="20" height="20"/>
      </Target>
      :close(route) => <Target move={move} at={grid.handle(route, @routes)} is_allowed={is_allowed}>
        <RouteReach radius={grid.reach(route, @routes)}/>
        <Knob radius={12.5}>
          <Icon
            name={if is_allowed { icons.scissors } else { icons.lock }}
            x="-7.5"
            y="-7.5"
            width="15"
            height="15"
          />
        </Knob>
      </Target>
      else => {}
    }
  }
}

// A move that someone might expect to work gets a button even if it's refused, to say why.
fn is_offered(position: Game, move: Move) -> Bool {
  match move {
    :add_date(spot) => position.calendar.is_on_a_way(spot)
    :add_fork(_) => position.refusal(move) is none
    :close(route) => position.calendar.is_in_use(route)
    else => false
  }
}

view Target(move: Move, at: Point, is_allowed: Bool, children: view()) {
  <BoardButton
    at={at}
    label={wording.command(move)}
    id={move_controls.id_for(move)}
    class="target"
    class.refused={not is_allowed}
    class.hinted={move_controls.is_hinted(move)}
    class.considered={play.considered == move}
    data-move={wording.command(move)}
    on.press={turns.make(move)}
  >
    children()
  </BoardButton>
}

// Draws the eye to where a move was made.
pub view Ripple(move: Move, grid: Layout) {
  live at: Point? = match move {
    :add_date(spot) | :add_fork(spot) => grid.center(spot)
    :close(route) => grid.handle(route, play.current.calendar.routes())
    else => none
  }

  if @at is some(at) {
    <g transform="translate({at.text()})"><circle class="ripple" r="56"/></g>
  }
}
