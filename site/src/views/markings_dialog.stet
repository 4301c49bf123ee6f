// Where a court's markings are entered. Each change is saved at once.
import icons { Icon }
import widgets/dialog
import ../rules/court { Court }
import ../rules/marking { Arc, Marking, Spot, crosswise, far, middle, near }
import ../rules/stroke { Stroke, strokes_of }
import ../rules/ticks { in_mm, mm }
import ../state/editor
import ./marking_form { MarkingForm }
import ./paths

const new_line = Marking { name: "Line", shape: crosswise(near(mm(2000)), near(), far()) }

const new_arc = Marking {
  name: "Circle",
  shape: :arc(Arc { center: Spot { along: middle(), across: middle() }, radius: mm(1000) }),
}

pub view MarkingsDialog(court: Court, on.close) {
  var chosen = 0

  fn add(marking: Marking) {
    @chosen = court.markings.size
    editor.change_court(court.id, it => it.markings.push(marking))
  }

  fn remove() {
    editor.change_court(court.id, it => _ = it.markings.remove(@chosen))
    @chosen = max(@chosen - 1, 0)
  }

  <dialog.Dialog class="markings" aria-label="Markings" on.close={on.close()}>
    <h2>"Markings of {court.name}"</h2>
    <div class="halves">
      <div class="half">
        <Preview court={Court { ..copy court, left: 0, top: 0, turns: 0 }} chosen={@chosen}/>
        <div class="choices" role="group" aria-label="Marking to edit">
          for index, marking in court.markings key index {
            <button class="small" aria-pressed={index == @chosen} on.click={@chosen = index}>
              {marking.name}
            </button>
          }
        </div>
        <div class="choices">
          <button class="small ghost" on.click={add(new_line)}>
            <Icon name={icons.plus}/>"Add a line"
          </button>
          <button class="small ghost" on.click={add(new_arc)}>
            <Icon name={icons.plus}/>"Add a circle or arc"
          </button>
        </div>
      </div>
      <div class="half">
        if court.markings.get(@chosen) is some(marking) {
          <MarkingForm
            key={@chosen}
            marking={marking}
            on.enter={editor.change_court(court.id, it => it.markings[@chosen] = value)}
          />
          <p class="hint">
            "A marking keeps these distances when the court is resized. "
            "From the middle, a negative one goes left or up."
          </p>
        } else {
          <p class="empty">
            "The boundary is always drawn. Add the lines and circles that go inside it."
          </p>
        }
      </div>
    </div>
    <footer>
      <button disabled={@chosen >= court.markings.size} on.click={remove()}>
        "Remove marking"
      </button>
      <button class="primary" on.click={on.close()}>"Done"</button>
    </footer>
  </dialog.Dialog>
}

view Preview(court: Court, chosen: Int) {
  live unit = in_mm(max(court.length.size, court.width.size * 3 / 2)) / 200
  live picked = strokes_of_marking(court, chosen)

  <svg
    viewBox={paths.view_box(court.bounds().widened(mm(@unit * 10)))}
    role="img"
    aria-label="The court"
    fill="none"
  >
    <path class="picked" d={paths.outline(@picked)} stroke-width={@unit * 4}/>
    <path
      d={paths.outline(strokes_of([court]))}
      stroke={court.color.css}
      stroke-width={@unit}
      stroke-linecap="square"
    />
  </svg>
  if @picked.is_empty() and chosen < court.markings.size {
    <p class="alert warning">"This line starts and ends at the same place, so it isn't painted."</p>
  }
}

fn strokes_of_marking(court: Court, index: Int) -> List<Stroke> {
  marking = court.markings.get(index) else return []
  boundary = strokes_of([Court { ..court, markings: [] }])
  strokes_of([Court { ..court, markings: [marking] }])[boundary.size..].list()
}
