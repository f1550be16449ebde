// The panel beside the bench sheet, which shows the working for the vial that the cursor is on.
import locale
import ./controls
import ./correction_parts { Changes, Explanation, NumberAndTime }
import ./day_form { DayForm }
import ./editing
import ./lab
import ./measurement
import ./nutrients { Nutrient }
import ./parts { Element, StatusIcon }
import ./quantities { plain }
import ./results { Attempt }
import ./run { Control, Portion, Product }
import ./status
import ./strengths_form { StrengthsForm }
import ./wording

pub view Inspector(vial_id: Int, children: view()) {
  var is_editing = false
  var is_correcting_day = false

  position = editing.position_of(lab.current, vial_id) else return

  <aside class="sheet inspector" aria-label="Working">
    <header>
      <h2>"{lab.current.name_at(position)} " <small>"vial {position + 1}"</small></h2>
    </header>
    <p class="muted day">
      "Read on {locale.date(lab.current.day_at(position), style: :long)}. "
      <button class="link" on.click={@is_correcting_day = true}>"Correct its day"</button>
    </p>
    if @is_correcting_day {
      <DayCorrection vial_id={vial_id} on.close={@is_correcting_day = false}/>
    }
    match lab.current.vials[position].contents {
      :control(control) => {
        <p class="muted">
          "The samples on both sides rest on this control. "
          <button class="link" on.click={@is_editing = true}>"Change its known strengths"</button>
        </p>
        for nutrient in Nutrient.all {
          <ControlCheck position={position} control={control} nutrient={nutrient}/>
        }
        if @is_editing {
          <StrengthsForm vial_id={vial_id} control={control} on.close={@is_editing = false}/>
        }
      }
      :portion(portion) => if lab.current.product_of(portion.sample_id) is some(product) {
        <p class="muted">
          "{product.name} for {product.customer}, {plain(product.serving)} g a serving."
        </p>
        for nutrient in Nutrient.all {
          <Working position={position} portion={portion} product={product} nutrient={nutrient}/>
        }
      }
    }
    <footer class="row">children()</footer>
    <Corrections vial_id={vial_id}/>
  </aside>
}

// The newest is first, and each has just its changes to this vial.
view Corrections(vial_id: Int) {
  live own = lab.corrections.filter(it => it.changes.any(change => change.is_to_vial(vial_id)))

  if not @own.is_empty() {
    <ol class="own-corrections" tabindex="0" aria-label="Its corrections">
      for correction in @own.reversed() row_height 50 {
        <li>
          <p><NumberAndTime correction={correction}/></p>
          <Changes changes={correction.changes.filter(change => change.is_to_vial(vial_id))}/>
          <Explanation correction={correction}/>
        </li>
      }
    </ol>
  }
}

view DayCorrection(vial_id: Int, on.close) {
  position = editing.position_of(lab.current, vial_id) else return
  (day, last) = (lab.current.day_at(position), editing.last_of_day(lab.current, position))
  vial_ids = lab.current.vials[position..last + 1].map(vial => vial.id)
  hint: Text = if last == position {
    "This changes vial {position + 1} alone."
  } else {
    "This changes vials {position + 1} to {last + 1}, which have the same day."
  }

  <DayForm
    title="The day of {lab.current.name_at(position)}"
    hint={hint}
    label="Save"
    offered={day}
    subject={(day, vial_ids)}
    on.save={lab.change(run => editing.correct_day(edit run, vial_id, value))}
    on.close={on.close()}
  />
}

view ControlCheck(position: Size, control: Control, nutrient: Nutrient) {
  check = controls.check_at(lab.current, position, nutrient) else return
  state = status.of_check(check)
  allowed = controls.recovery_limits(lab.current.methods.of(nutrient))

  <section data-status={state} data-nutrient={nutrient}>
    <Element nutrient={nutrient}/>
    <div>
      <p class="headline">
        <strong>{wording.recovery(check)}</strong>
        <span class="verdict"><StatusIcon state={state}/>{state.label}</span>
      </p>
      <p class="sum">"Known strength {plain(control.strengths.of(nutrient))} mg/L"</p>
      <p class="reason">"It has to read {wording.range(allowed)}% of that."</p>
      if check.has_failed() { <p class="reach">{ruled_out_by(position, nutrient)}</p> }
    </div>
  </section>
}

fn ruled_out_by(position: Size, nutrient: Nutrient) -> Text {
  names = controls.reach(lab.current.vials, position)
    .filter(other => lab.current.vials[other].portion() is some(it) and it.wants.of(nutrient))
    .map(other => lab.current.name_at(other))
  if names.is_empty() { "No sample rests on it." } else { "It rules out {wording.listed(names)}." }
}

view Working(position: Size, portion: Portion, product: Product, nutrient: Nutrient) {
  outcome = results.assess(lab.current, position, nutrient) else return
  state = status.at(lab.current, position, nutrient) else return
  allowed = product.limits.of(nutrient)

  <section data-status={state} data-nutrient={nutrient}>
    <Element nutrient={nutrient}/>
    <div>
      <p class="headline">
        if outcome is :settled(finding) and state != :superseded {
          <strong>"{finding.amount.text()} mg"</strong>
          <span class="verdict">
            <StatusIcon state={state}/>{wording.verdict(finding.side, allowed)}
          </span>
        } else {
          <span class="verdict"><StatusIcon state={state}/>{state.label}</span>
        }
      </p>
      if lab.current.vials[position].readings.of(nutrient) is some(reading)
          and measurement.preparation_of(portion, product.serving) is some(preparation) {
        <p class="sum">{wording.working(reading, preparation, lab.current.methods.of(nutrient))}</p>
      }
      <p class="reason">
        {wording.reason(lab.current, Attempt { position, outcome }, nutrient)}
        if state == :superseded
            and results.deciding_attempt(lab.current, portion.sample_id, nutrient)
              is some(deciding) {
          " Vial {deciding.position + 1} is the one that counts."
        }
      </p>
      if allowed.are_set() { <p class="reason">"Allowed: {wording.range(allowed)} mg"</p> }
    </div>
  </section>
}
