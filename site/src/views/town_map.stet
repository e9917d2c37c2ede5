// The map of Tidewell, with each house in its route's color.
import icons { Icon }
import extra/zoomable { Zoomable }
import ../drawing/pins { Highlights, Pin }
import ../rules/addresses { Door, Order, Route }
import ../town/plan { Landmark, block_of, spot_of }
import ../town/town
import ../words/phrases { door_list }
import ./route_badge { RouteBadge }

pub view TownMap(highlights: Highlights) {
  live lit = Set.of(highlights.doors)

  <figure class="map-frame">
    <Zoomable label="Map of {town.name}" most={4.0}>
      <svg class="map" viewBox="0 -24 800 584" role="img" aria-label="Streets, colored by route">
        <Ground/>
        <Streets/>
        for landmark in Landmark.all { <LandmarkSign landmark={landmark}/> }
        for i, order in highlights.orders key i { <Move order={order}/> }
        for door in town.doors key door.address() {
          <House door={door} is_lit={@lit.has(door)}/>
        }
        for pin in highlights.pins key pin.door.address() { <MapPin pin={pin}/> }
      </svg>
    </Zoomable>
    <Caption doors={highlights.doors}/>
  </figure>
}

// This says in words which houses are lit.
view Caption(doors: [Door]) {
  <figcaption>
    for route in Route.all {
      on_route = doors.filter(door => door.route == route)
      if on_route.is_empty() { continue }
      <span><RouteBadge route={route}/>" {door_list(on_route)}"</span>
    }
    if doors.is_empty() { <span>"No doors to show."</span> }
  </figcaption>
}

view Ground() {
  <path
    class="sea"
    d="M250 560Q246 510 280 496L420 497L590 482Q620 478 640 470Q690 486 732 456Q760 430 752 396Q776 378 800 384V560Z"
  />
  <path
    class="waves"
    d="M330 535q8 -7 16 0t16 0t16 0M590 528q8 -7 16 0t16 0t16 0M735 490q8 -7 16 0t16 0"
  />
  <Icon class="boat" name={icons.sailboat} x="480" y="510" width="32" height="32"/>
  <ellipse class="green" cx="144" cy="125" rx="52" ry="35"/>
  <ellipse class="green" cx="112" cy="267" rx="78" ry="33"/>
  <ellipse class="sea" cx="150" cy="406" rx="50" ry="33"/>
  <path
    class="zone-line"
    d="M0 234L226 213L398 221L572 211L800 232M402 -24V56L398 196L410 478V497"
  />
  <g class="zone-names">
    <text x="10" y="-2">"Zone 1"</text>
    <text x="790" y="-2" text-anchor="end">"Zone 2"</text>
    <text x="10" y="548">"Zone 3"</text>
    <text x="790" y="376" text-anchor="end">"Zone 4"</text>
  </g>
}

view Streets() {
  roads = plan.blocks.map(it => "M{it.from.x} {it.from.y}L{it.to.x} {it.to.y}").join("")

  <path class="curb" d={roads}/>
  <path class="road" d={roads}/>
  for i, block in plan.blocks key i {
    middle = block.spot(block.length() / 2.0, 0.0)
    <text
      class="street-name"
      transform="translate({middle.x} {middle.y}) rotate({block.degrees()})"
    >
      {block.street}
    </text>
  }
}

table icon_for(landmark: Landmark) -> icons.Drawing {
  :orchard     => icons.apple
  :church      => icons.church
  :station     => icons.train_front
  :school      => icons.school
  :park        => icons.trees
  :town_hall   => icons.landmark
  :post_office => icons.mail
  :hospital    => icons.hospital
  :duck_pond   => icons.bird
  :brewery     => icons.beer
  :fish_market => icons.fish
  :lighthouse  => icons.tower_control
}

view LandmarkSign(landmark: Landmark) {
  <g class="landmark" transform="translate({landmark.x} {landmark.y})">
    <Icon name={icon_for(landmark)} x="-14" y="-25" width="28" height="28"/>
    <text y="19">{landmark.title}</text>
  </g>
}

view House(door: Door, is_lit: Bool) {
  spot = spot_of(door)

  <g
    class="house tray-{door.route.name}"
    class.lit={is_lit}
    data-address={door.address()}
    transform="translate({spot.x} {spot.y})"
  >
    <rect
      x="-6.5"
      y="-6.5"
      width="13"
      height="13"
      rx="2.5"
      transform="rotate({block_of(door).degrees()})"
    />
    <text>"{door.number}"</text>
  </g>
}

// A forwarding order, as an arc from the old door to the new one.
view Move(order: Order) {
  (from, to) = (spot_of(order.from), spot_of(order.to))
  bend_x = (from.x + to.x) / 2.0 + (to.y - from.y) / 6.0
  bend_y = (from.y + to.y) / 2.0 - (to.x - from.x) / 6.0

  <g class="move tray-{order.to.route.name}">
    <path d="M{from.x} {from.y}Q{bend_x} {bend_y} {to.x} {to.y}"/>
    <circle cx={from.x} cy={from.y} r="10.5"/>
  </g>
}

view MapPin(pin: Pin) {
  spot = spot_of(pin.door)

  <g
    class="pin tray-{pin.door.route.name}"
    data-address={pin.door.address()}
    transform="translate({spot.x} {spot.y})"
  >
    <path d="M0 -6C-4 -14 -15 -19 -15 -30a15 15 0 0 1 30 0C15 -19 4 -14 0 -6Z"/>
    <text y="-30">{pin.label}</text>
  </g>
}
