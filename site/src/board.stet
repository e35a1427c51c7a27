// Draws a scene on the blackboard.
import icons { Icon }
import ./calendar { Spot, lane_count }
import ./layout { Layout, card_height, card_width }
import ./names
import ./scene { Card, Scene }
import ./wording { route_name }

pub view Board(shown: Scene, grid: Layout, children: view()) {
  live routes = shown.lines.map(line => line.route)

  <svg
    class="board"
    viewBox="0 0 {grid.size().text()}"
    role="group"
    tabindex="-1"
    aria-label="The calendar"
  >
    <Grid grid={grid}/>
    for line in shown.lines {
      <path
        class="route route-{line.look.name}"
        data-route={route_name(line.route)}
        d={grid.path(line.route)}
      />
    }
    for line in shown.lines {
      if line.look == :closed {
        <g class="no-entry" transform="translate({grid.handle(line.route, @routes).text()})">
          <circle r="10"/>
          <path d="M -5 0 H 5"/>
        </g>
      }
    }
    for card in shown.cards {
      <g transform="translate({grid.center(card.spot).text()})"><StopCard card={card}/></g>
    }
    children()
  </svg>
}

view Grid(grid: Layout) {
  for lane in 0..lane_count {
    area = grid.lane_area(lane)
    label = grid.lane_label(lane)
    <g class="lane lane-{lane}">
      <rect x={area.corner.x} y={area.corner.y} width={area.size.x} height={area.size.y}/>
      <text class.small={grid.is_tall} x={label.x} y={label.y}>{names.lanes[lane]}</text>
    </g>
  }
  for day in 0..grid.days {
    label = grid.day_label(day)
    if day > 0 {
      <path class="rule" class.weekend={day == 5} d={grid.rule(day)}/>
    }
    <text class="day" class.small={grid.is_tall} x={label.x} y={label.y}>
      {names.day_name(day)}
    </text>
  }
}

view StopCard(card: Card) {
  <g
    id="stop-{card.spot.index()}"
    class="stop-card lane-{card.spot.lane} is-{card.look.name}"
    role="img"
    aria-label={card.tip}
    data-tip={card.tip}
  >
    <Outline class="paper"/>
    <Face spot={card.spot}/>
    match card.look {
      :struck => <path
        class="strike"
        pathLength="1"
        d="M -27 -21 Q 2 -2 28 22 M 27 -21 Q -3 -1 -27 22"
      />
      :surprise => <g class="stamp">
        <rect x="-37" y="-10" width="74" height="20" rx="4"/>
        <text>"SURPRISE!"</text>
      </g>
      else => {}
    }
    if card.number is some(number) {
      <g
        class="step-number"
        transform="translate({card_width / 2.0 - 4.0} {4.0 - card_height / 2.0})"
      >
        <circle r="12"/>
        <text>"{number}"</text>
      </g>
    }
  </g>
}

// These two are drawn around the origin.
pub view Outline(...rect) {
  <rect
    x={-card_width / 2.0}
    y={-card_height / 2.0}
    width={card_width}
    height={card_height}
    rx="9"
    ...
  />
}

pub view Face(spot: Spot) {
  live activity = names.activity(spot)

  <g class="face">
    <Icon name={@activity.icon} x="-12" y="-22" width="24" height="24"/>
    <text class="name" y="15">{@activity.name}</text>
  </g>
}
