// The buttons that lie over the editor's board, one for each change that the tool can make.
import icons { Icon }
import ./board { Outline }
import ./calendar { Calendar, Route }
import ./editing
import ./edits { Edit, Tool }
import ./layout { Layout, Point, card_height, card_width }
import ./wording

pub view EditTargets(calendar: Calendar, tool: Tool, grid: Layout) {
  live changes = edits.offered(calendar, tool)
  live routes = @changes.filter_map(change => match change {
    :add_route(route) | :remove_route(route) => some(route)
    else => none
  })

  for index, route in @routes key index {
    if calendar.link(route) == :missing { <path class="gap" d={grid.path(route)}/> }
  }

  // A change's opposite takes its place in the list, and so keeps the focus.
  for index, change in @changes key index {
    <g
      class="edit-target"
      transform="translate({place(change, @routes, grid).text()})"
      role="button"
      tabindex="0"
      aria-label={wording.edit_command(change)}
      on.click={if event.click_count <= 1 { editing.make(change) }}
      on.keydown.enter={editing.make(change)}
      on.keydown.space.prevent={editing.make(change)}
    >
      match change {
        :add_stop(_) => {
          <Outline class="reach gap"/>
          <Icon name={icons.plus} x="-10" y="-10" width="20" height="20"/>
        }
        :add_route(route) | :remove_route(route) => {
          <circle class="reach" r={grid.reach(route, @routes)}/>
          <Knob change={change}/>
        }
        else => {
          <Outline class="reach"/>
          <g transform="translate({4.0 - card_width / 2.0} {4.0 - card_height / 2.0})">
            <Knob change={change}/>
          </g>
        }
      }
    </g>
  }
}

fn place(change: Edit, routes: [Route], grid: Layout) -> Point {
  match change {
    :add_stop(spot) | :rub_out(spot) | :add_date(spot) | :remove_date(spot) => grid.center(spot)
    :add_route(route) | :remove_route(route) => grid.handle(route, routes)
    :add_day | :remove_day => panic("no tool adds or removes a day")
  }
}

view Knob(change: Edit) {
  live removes = change is :rub_out(_) | :remove_date(_) | :remove_route(_)

  <g class="knob" class.removes={@removes}>
    <circle r="11"/>
    <path d={if @removes { "M -5 0 H 5" } else { "M -5 0 H 5 M 0 -5 V 5" }}/>
  </g>
}
