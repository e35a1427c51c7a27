// Draws a scene on the blackboard.
import icons { Icon }
import ./calendar { Spot, lane_count }
import ./layout { Layout, card_height, card_width }
import ./names
import ./scene { Card, Scene }

pub view Board(shown: Scene, layout: Layout) {
  live routes = shown.lines.map(line => line.route)

  <svg class="board" viewBox="0 0 {layout.size().text()}" role="group" aria-label="The calendar">
    <Grid layout={layout}/>
    for line in shown.lines {
      <path
        class="route route-{line.look.name}"
        data-route="{names.name(line.route.from)} to {names.name(line.route.to)}"
        d={layout.path(line.route)}
      />
    }
    for line in shown.lines {
      if line.look == :closed {
        <g class="no-entry" transform="translate({layout.handle(line.route, @routes).text()})">
          <circle r="10"/>
          <path d="M -5 0 H 5"/>
        </g>
      }
    }
    for card in shown.cards {
      <g transform="translate({layout.center(card.spot).text()})"><StopCard card={card}/></g>
    }
  </svg>
}

view Grid(layout: Layout) {
  for lane in 0..lane_count {
    area = layout.lane_area(lane)
    label = layout.lane_label(lane)
    <g class="lane lane-{lane}">
      <rect x={area.corner.x} y={area.corner.y} width={area.size.x} height={area.size.y}/>
      <text x={label.x} y={label.y}>{names.lanes[lane]}</text>
    </g>
  }
  for day in 0..layout.days {
    label = layout.day_label(day)
    if day > 0 {
      <path class="rule" class.weekend={day == 5} d={layout.rule(day)}/>
    }
    <text class="day" class.small={layout.is_tall} x={label.x} y={label.y}>
      {names.day_name(day)}
    </text>
  }
}

view StopCard(card: Card) {
  <g
    class="stop-card lane-{card.spot.lane} is-{card.look.name}"
    role="img"
    aria-label={card.tip}
    data-tip={card.tip}
  >
    <Outline class="paper"/>
    <Face spot={card.spot}/>
    if card.number is some(number) {
      <g
        class="step-number"
        transform="translate({card_width / 2.0 - 4.0} {4.0 - card_height / 2.0})"
      >
        <circle r="12"/>
        <text>"{number}"</text>
      </g>
    }
  </g>
}

// These two are drawn around the origin.
pub view Outline(...rect) {
  <rect
    x={-card_width / 2.0}
    y={-card_height / 2.0}
    width={card_width}
    height={card_height}
    rx="9"
    ...
  />
}

pub view Face(spot: Spot) {
  live activity = names.activity(spot)

  <g class="face">
    <Icon name={@activity.icon} x="-12" y="-22" width="24" height="24"/>
    <text class="name" y="15">{@activity.name}</text>
  </g>
}
