// A tag above each court's corner, which names it and is a handle for it.
import ../rules/court { Court }
import ../rules/geometry { Rectangle }
import ../rules/span { Span }
import ../rules/ticks { in_mm }
import ../rules/vector { nearest }
import ../state/editor
import ./viewport

// Tags are laid out in pixels, since they stay the same size at any zoom.
data Tag { court: Court, box: Rectangle }

pub view NameTags(on.press: Int) {
  <g transform="scale({viewport.pixel})">
    for tag in laid_out(editor.plan.courts, viewport.pixel).reversed() key tag.court.id {
      box = tag.box
      <g
        class="tag"
        class.selected={editor.selected?.id == tag.court.id}
        class.locked={tag.court.is_locked}
        on.pointerdown={on.press(tag.court.id)}
      >
        <path
          class="stem"
          d="M{box.x.from + 10} {box.y.middle()}V{F64(in_mm(tag.court.top)) / viewport.pixel}"
        />
        <rect
          x={box.x.from}
          y={box.y.from}
          width={box.x.length()}
          height={box.y.length()}
          class="pill"
          rx="9"
        />
        <circle cx={box.x.from + 10} cy={box.y.middle()} r="4" fill={tag.court.color.css}/>
        <text x={box.x.middle() + 5} y={box.y.middle()}>{tag.court.name}</text>
      </g>
    }
  </g>
}

// Courts often share a corner, so a tag moves up to the first row that's clear of the other tags
// and of the courts' top lines. If that would take it past the wall, it moves down instead.
fn laid_out(courts: [Court], pixel: F64) -> List<Tag> {
  var taken = courts.map(court => top_line(court, pixel))
  var tags = List<Tag>()
  for court in courts {
    places = [-1, -2, -3, -4, 0, 1, 2, 3, 4].map(row => tag_box(court, row, pixel))
    box = places.first_where(it => it.y.from >= 0 and not taken.any(other => other.meets(it)))
      else places[0]
    taken.push(box)
    tags.push(Tag { court, box })
  }

  tags
}

fn top_line(court: Court, pixel: F64) -> Rectangle {
  top = nearest(F64(in_mm(court.top)) / pixel)
  Rectangle {
    x: Span {
      from: nearest(F64(in_mm(court.left)) / pixel),
      to: nearest(F64(in_mm(court.bounds().x.to)) / pixel),
    },
    y: Span { from: top, to: top + 1 },
  }
}

// Row 0 is just inside the court's top line.
fn tag_box(court: Court, row: Int, pixel: F64) -> Rectangle {
  line = top_line(court, pixel)
  top = line.y.from + 3 + row * 24
  Rectangle {
    x: Span { from: line.x.from, to: line.x.from + 30 + court.name.char_count() * 6 },
    y: Span { from: top, to: top + 18 },
  }
}
