// A tag above each court's corner, which names it and is a handle for it.
import ../rules/court { Court }
import ../rules/geometry { Rectangle }
import ../rules/span { Span }
import ../rules/vector { nearest }
import ../state/editor
import ./drawing { Area }
import ./viewport

// Tags are laid out in pixels, since they stay the same size at any zoom.
data Tag { court: Court, box: Rectangle }

pub view NameTags(on.press: Int) {
  <g transform="scale({viewport.pixel})">
    for tag in laid_out(editor.plan.courts, viewport.pixel) key tag.court.id {
      box = tag.box
      <g
        class="tag"
        class.selected={editor.selected?.id == tag.court.id}
        class.locked={tag.court.is_locked}
        on.pointerdown={on.press(tag.court.id)}
      >
        <Area area={box} class="pill" rx="9"/>
        <circle cx={box.x.from + 10} cy={box.y.middle()} r="4" fill={tag.court.color.css}/>
        <text x={box.x.middle() + 5} y={box.y.middle()}>{tag.court.name}</text>
      </g>
    }
  </g>
}

// Courts often share a corner, so a tag moves down until it's clear of the others.
fn laid_out(courts: [Court], pixel: F64) -> List<Tag> {
  var tags = List<Tag>()
  for court in courts {
    (left, top) = (nearest(F64(court.left) / pixel), nearest(F64(court.top) / pixel))
    var box = Rectangle {
      x: Span { from: left, to: left + 28 + court.name.char_count() * 6 },
      y: Span { from: top - 22, to: top - 4 },
    }

    while tags.first_where(tag => tag.box.meets(box)) is some(above) {
      box.y = Span { from: above.box.y.to + 2, to: above.box.y.to + 20 }
    }

    tags.push(Tag { court, box })
  }

  tags
}
