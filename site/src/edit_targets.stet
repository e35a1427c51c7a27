// The buttons that lie over the editor's board, one for each change that the tool can make.
import icons { Icon }
import ./board_button { BoardButton, CardReach, RouteGap, RouteReach, SignKnob }
import ./calendar { Calendar, Route }
import ./editing
import ./edits { Edit, Tool }
import ./layout { Layout, Point, card_height, card_width }
import ./wording

pub view EditTargets(calendar: Calendar, tool: Tool, grid: Layout) {
  live changes = edits.offered(calendar, tool)
  live routes = @changes.filter_map(change => match change {
    :add_route(route) | :remove_route(route) => some(route)
    else => none
  })

  for index, route in @routes key index {
    if calendar.link(route) == :missing { <RouteGap path={grid.path(route)}/> }
  }

  // A change's opposite takes its place in the list, and so keeps the focus.
  for index, change in @changes key index {
    removes = change is :rub_out(_) | :remove_date(_) | :remove_route(_)
    <BoardButton
      class="edit-target"
      at={place(change, @routes, grid)}
      label={wording.edit_command(change)}
      on.press={editing.make(change)}
    >
      match change {
        :add_stop(_) => {
          <CardReach is_gap={true}/>
          <Icon name={icons.plus} x="-10" y="-10" width="20" height="20"/>
        }
        :add_route(route) | :remove_route(route) => {
          <RouteReach radius={grid.reach(route, @routes)}/>
          <SignKnob removes={removes}/>
        }
        else => {
          <CardReach/>
          <SignKnob
            removes={removes}
            transform="translate({4.0 - card_width / 2.0} {4.0 - card_height / 2.0})"
          />
        }
      }
    </BoardButton>
  }
}

fn place(change: Edit, routes: [Route], grid: Layout) -> Point {
  match change {
    :add_stop(spot) | :rub_out(spot) | :add_date(spot) | :remove_date(spot) => grid.center(spot)
    :add_route(route) | :remove_route(route) => grid.handle(route, routes)
    :add_day | :remove_day => panic("no tool adds or removes a day")
  }
}
