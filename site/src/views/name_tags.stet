// A tag above the corner of each court and fixture, which names it and is a handle for it.
import ../rules/geometry { Rectangle }
import ../rules/item { Item }
import ../rules/plan { Plan }
import ../rules/span { Span }
import ../rules/ticks { in_mm }
import ../rules/vector { nearest }
import ./fixtures { Mark }

// Tags are laid out in pixels, since they stay the same size at any zoom. `stem` is how far across
// the floor a tag points.
data Tag { item: Item, box: Rectangle, stem: Int }

const tag_height = 18
const rows = [-1, -2, -3, -4, 0, 1, 2, 3, 4]

pub view NameTags(plan: Plan, pixel: F64, selected: Int? = none, on.press: Int) {
  <g transform="scale({pixel})">
    for tag in laid_out(plan, pixel).reversed() key tag.item.id() {
      (item, box) = (tag.item, tag.box)
      <g
        class="tag"
        class.selected={selected == item.id()}
        class.locked={item.is_locked()}
        on.pointerdown={on.press(item.id())}
      >
        <path
          class="stem"
          d="M{tag.stem} {box.y.middle()}V{F64(in_mm(item.bounds().y.from)) / pixel}"
        />
        <rect
          x={box.x.from}
          y={box.y.from}
          width={box.x.length()}
          height={box.y.length()}
          class="pill"
          rx="9"
        />
        <Badge item={item} x={box.x.from + 10} y={box.y.middle()}/>
        <text x={box.x.middle() + 5} y={box.y.middle()}>{item.name()}</text>
      </g>
    }
  </g>
}

// A court has a dot of its color, and a fixture has the mark of its state.
view Badge(item: Item, x: Int, y: Int) {
  match item {
    :court(court) => <circle cx={x} cy={y} r="4" fill={court.color.css}/>
    :fixture(fixture) => <Mark state={fixture.state} x={x - 3} y={y - 4}/>
  }
}

// Courts often share a corner, so a tag moves up to the first row that's clear of the other tags
// and of the top lines. If that would take it past the wall, it moves down instead. With no row
// clear at the corner, it tries the middle.
fn laid_out(plan: Plan, pixel: F64) -> List<Tag> {
  (items, floor) = (plan.items(), in_pixels(plan.floor(), pixel))
  var taken = items.map(item => top_line(in_pixels(item.bounds(), pixel)))
  var tags = List<Tag>()
  for item in items {
    area = in_pixels(item.bounds(), pixel)
    places = [min(area.x.from + 10, area.x.middle()), area.x.middle()].flat_map(
      stem => rows.map(row => (stem, tag_box(item.name(), stem, area.y.from, row, floor)))
    )
    (stem, box) = places.first_where(
      ((_, it)) => floor.y.contains(it.y) and not taken.any(other => other.meets(it))
    ) else places[0]
    taken.push(box)
    tags.push(Tag { item, box, stem })
  }

  tags
}

fn in_pixels(area: Rectangle, pixel: F64) -> Rectangle {
  spans = [area.x, area.y].map(it => Span {
    from: nearest(F64(in_mm(it.from)) / pixel),
    to: nearest(F64(in_mm(it.to)) / pixel),
  })

  Rectangle { x: spans[0], y: spans[1] }
}

// It's the whole of anything that's small enough for a tag to hide.
fn top_line(area: Rectangle) -> Rectangle {
  depth = if area.y.length() < tag_height { area.y.length() + 1 } else { 1 }
  Rectangle { ..area, y: Span { from: area.y.from, to: area.y.from + depth } }
}

// Row 0 is just inside the top line. A tag for something that passes a wall stays in the picture.
fn tag_box(name: Str, stem: Int, top_edge: Int, row: Int, floor: Rectangle) -> Rectangle {
  width = 30 + name.char_count() * 6
  left = max(0, min(stem - 10, floor.x.to - width))
  top = top_edge.clamp(0, floor.y.to) + 3 + row * 24
  Rectangle {
    x: Span { from: left, to: left + width },
    y: Span { from: top, to: top + tag_height },
  }
}
