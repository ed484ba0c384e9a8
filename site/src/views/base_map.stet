// The parts of the map that never change.
import icons { Icon }
import ../rules/addresses { Block, Street }
import ../rules/district
import ../rules/geometry { Point, map_height, map_width, outline, point_near }
import ../rules/pins { Sign }
import ../rules/towns { Landmark, Town }

const river = "M505 -10 C470 90 530 170 498 270 S520 420 492 520 S510 690 486 810"
const coast = "M380 810 C440 790 470 770 540 774 S680 752 780 746 S940 730 1010 676 V810 Z"

// Each wood is a clump of trees round one of these.
const woods: List<(Int, Int)> = [
  (40, 50), (60, 400), (330, 402), (960, 385), (555, 215), (680, 395), (50, 750), (440, 300),
  (550, 500),
]

pub view Scenery() {
  <rect class="land" width={map_width} height={map_height}/>
  <path class="river" d={river}/>
  <path class="sea" d={coast}/>
  <text class="water-name" x="740" y="778">"Wend Bay"</text>
  for at, (x, y) in woods key at {
    for tree in 0..7 {
      <circle
        class="tree"
        cx={x + (tree * 17 + at * 5) % 44 - 22}
        cy={y + (tree * 23 + at * 7) % 34 - 17}
        r={8 + tree % 3 * 2}
      />
    }
  }

  // Wide strokes make each town's ground, and dashes along its streets make the houses.
  <Streets layer="ground"/>
  <Streets layer="houses"/>
  <Streets layer="pavement"/>
  <CountryRoads layer="verge"/>
  <Streets layer="curb"/>
  <CountryRoads layer="country"/>
  <Streets layer="tarmac"/>
}

view Streets(layer: Literal) {
  for at, street in district.streets key at {
    <polyline class={layer} points={outline(street.corners())}/>
  }
}

view CountryRoads(layer: Literal) {
  for at, (from, to) in district.country_roads key at {
    <polyline class={layer} points={outline([from, to])}/>
  }
}

// These go on top of the highlights, so that they can still be read. The streets' names go on top
// of the children too.
pub view Labels(shows_numbers: Bool, children: view()) {
  for town in Town.all {
    <text class="town-name" x={title_of(town).x} y={title_of(town).y}>{town.label}</text>
  }
  for landmark in Landmark.all {
    <Badge at={landmark.corner()} label={landmark.label} icon={icon_of(landmark)}/>
  }
  <g class="station">
    <Badge at={district.station} label="Station" icon={icons.ambulance}/>
  </g>
  children()
  for at, street in district.streets key at {
    <Along block={signposted(street)} kind="street-name" text={short_name(street)}/>
    if shows_numbers {
      for block in street.blocks if block != signposted(street) key block.low {
        <Along block={block} kind="numbers" text="{block.low}–{block.high}"/>
      }
    }
  }
}

// Where those labels and the streets lie, for the pins to keep off. A label's length is an
// estimate.
pub const signs: List<Sign> = district.streets.map(street_sign)
  + Town.all.map(town => level_sign(title_of(town), 19 * town.label.size / 2, 9.0))
  + Landmark.all.flat_map(badge_signs)
  + district.streets.flat_map(street => street.blocks.map(it => Sign {
    start: it.start,
    end: it.end,
    radius: 4.0,
  }))

fn street_sign(street: Street) -> Sign {
  block = signposted(street)
  half = 3.0 * F64(short_name(street).size) / block.start.distance_to(block.end)
  (start, end) =
    (block.start.toward(block.end, 0.5 - half), block.start.toward(block.end, 0.5 + half))
  Sign { start, end, radius: 7.0, is_street_name: true }
}

fn badge_signs(landmark: Landmark) -> List<Sign> {
  (at, half) = (landmark.corner(), 3 * landmark.label.size)
  [level_sign(at, 0, 12.0), level_sign(Point { x: at.x + 13 + half, y: at.y + 25 }, half, 7.0)]
}

fn level_sign(middle: Point, half: Int, radius: F64) -> Sign {
  Sign {
    start: Point { ..middle, x: middle.x - half },
    end: Point { ..middle, x: middle.x + half },
    radius,
  }
}

fn title_of(town: Town) -> Point { point_near(town.x + 10.0, town.y - 157.0) }

fn short_name(street: Street) -> Text { "{street.name.label} {street.kind.short}" }

// A street's name goes on whichever of its end blocks is clear of the landmarks.
fn signposted(street: Street) -> Block {
  is_crowded = Landmark.all.any(landmark => street.blocks[0].ends_at(landmark.corner()))
  street.blocks[if is_crowded { street.blocks.size - 1 } else { 0 }]
}

view Along(block: Block, kind: Literal, text: Str) {
  middle = block.start.toward(block.end, 0.5)

  <text
    class={kind}
    transform="translate({middle.x} {middle.y}) rotate({block.start.writing_angle(block.end).round()})"
  >
    {text}
  </text>
}

view Badge(at: Point, label: Str, icon: icons.Drawing) {
  <g class="badge-mark" transform="translate({at.x} {at.y})">
    <circle r="12"/>
    <Icon name={icon} x="-7.5" y="-7.5" width="15" height="15"/>
    <text x="13" y="25">{label}</text>
  </g>
}

table icon_of(landmark: Landmark) -> icons.Drawing {
  :clock     => icons.clock
  :maltings  => icons.wheat
  :gasworks  => icons.factory
  :bandstand => icons.music
  :keep      => icons.castle
  :depot     => icons.bus
  :anchor    => icons.anchor
  :pump      => icons.droplet
}
