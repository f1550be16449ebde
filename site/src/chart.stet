// The control chart: the rack of vials, over a lane for each nutrient that shows how its controls
// read and which samples a failed one takes with it.
import browser
import ./controls
import ./lab
import ./lanes { Lane }
import ./nutrients { Nutrient, PerNutrient }
import ./parts { Element, StatusIcon }
import ./quantities { plain }
import ./status { Status }
import ./wording

// A long run's chart scrolls sideways. This moves only the chart, and never the page.
fn bring_into_sight(scroller: HTMLElement) {
  column = (scroller.query_selector("[aria-pressed=true]") else return).get_bounding_client_rect()
  frame = scroller.get_bounding_client_rect()
  if column.left < frame.left or column.right > frame.right {
    scroller.scroll_left += (column.left + column.right - frame.left - frame.right) / 2.0
  }
}

pub view Chart(selected: Int?, on.select: Int) {
  var scroller: HTMLElement? = none

  live laid_out = nutrients.for_each(nutrient => lanes.lay_out(lab.current, nutrient))

  task follow_selection {
    restart on selected

    await next_draw()
    bring_into_sight(@scroller else return)
  }

  <section class="sheet chart" aria-label="Control chart">
    <div class="frame">
      <div class="axis">
        for nutrient in Nutrient.all {
          <div>
            <Element nutrient={nutrient}/>
            <small>"±{plain(lab.current.methods.of(nutrient).tolerance)}%"</small>
          </div>
        }
      </div>
      <div class="scroller" on.mount={@scroller = element}>
        <div class="plot">
          <div class="backdrop" aria-hidden="true">
            for nutrient in Nutrient.all {
              <Backdrop nutrient={nutrient} lane={@laid_out.of(nutrient)}/>
            }
          </div>
          for position, vial in lab.current.vials {
            // The bench sheet is the way to reach a vial by the keyboard.
            <button
              class="plain column"
              tabindex="-1"
              aria-label="Vial {position + 1}, {lab.current.name_at(position)}"
              aria-pressed={selected == vial.id}
              on.click={on.select(vial.id)}
            >
              <span class="rack" class.control={vial.is_control()}>
                <span class="tube"></span>
                <span class="name">{lab.current.name_at(position)}</span>
              </span>
              for nutrient in Nutrient.all {
                <Mark position={position} nutrient={nutrient} lane={@laid_out.of(nutrient)}/>
              }
            </button>
          }
        </div>
      </div>
    </div>
    <Legend/>
  </section>
}

view Backdrop(nutrient: Nutrient, lane: Lane) {
  width = max(1, lab.current.vials.size)

  <svg data-nutrient={nutrient} viewBox="0 0 {width} 100" preserveAspectRatio="none">
    for shadow in lane.shadows {
      <rect class="shadow" x={shadow.from} y="2" width={shadow.to - shadow.from} height="96"/>
    }
    <rect class="band" x="0" y={50.0 - lanes.band} width={width} height={2.0 * lanes.band}/>
    <polyline points={lane.points.map(it => "{lanes.middle(it.position)},{it.y}").join(" ")}/>
  </svg>
}

view Mark(position: Size, nutrient: Nutrient, lane: Lane) {
  state = status.at(lab.current, position, nutrient)
  y = lane.points.first_where(it => it.position == position)?.y else 50.0

  <span class="cell" data-nutrient={nutrient}>
    if controls.check_at(lab.current, position, nutrient) is some(check) {
      <span class="recovery" data-status={state} style.top="{y}%">{wording.recovery(check)}</span>
    } else if state is some(known) {
      <span class="dot" data-status={known}><StatusIcon state={known}/></span>
    }
  </span>
}

view Legend() {
  <ul class="legend">
    <li><span class="swatch band"></span>"A control passes in this band"</li>
    <li><span class="swatch shadow"></span>"Ruled out by a failed control"</li>
    for state in [Status.within, :outside, :rerun, :waiting, :superseded] {
      <li><span aria-hidden="true"><StatusIcon state={state}/></span>{state.label}</li>
    }
  </ul>
}
