// The parts of a correction, which read the same wherever it's shown.
import locale
import time
import ./changes { Change, Field }
import ./papers { number_text }
import ./record { Correction }
import ./wording

pub view NumberAndTime(correction: Correction) {
  <strong>"Correction {correction.number} "</strong><When correction={correction}/>
}

pub view When(correction: Correction) {
  <span class="when">
    {locale.date_time(correction.at)}
    if correction.kind != :direct { " " <span class="badge">{correction.kind.label}</span> }
  </span>
}

pub view Changes(changes: List<Change>) {
  <ul class="changes">
    for i, change in changes key i {
      <li>
        <strong>"{change.subject.text()}: "</strong>
        match change.difference {
          :altered(field, from, to) => {
            "{field.label()} from "
            if from.is_empty() { "blank" } else { <del>{shown(field, from)}</del> }
            " to {shown(field, to)}"
          }
          :added(entries) | :removed(entries) => {
            if change.difference is :added(_) { "Added, with " } else { "Removed, with " }
            {entries.map(it => "{it.field.label()} {shown(it.field, it.value)}").join("; ")}
          }
        }
      </li>
    }
  </ul>
}

fn shown(field: Field, value: Str) -> Text {
  if field == :day and time.Date.parse(value) is some(day) { return locale.date(day) }
  if value.is_empty() { "blank" } else { value }
}

pub view Consequences(correction: Correction) {
  <ul class="consequences">
    for i, cleared in correction.cleared key i {
      <li><strong class="cleared">"Cleared: "</strong>{cleared.text()}</li>
    }
    if not correction.clears_failure() { <li class="muted">"Cleared no failure."</li> }
    if not correction.voided.is_empty() {
      <li>"Made {wording.listed(correction.voided.map(number_text))} void."</li>
    }
  </ul>
}

// It draws nothing for a correction that has no reason and needs none.
pub view Explanation(correction: Correction) {
  if correction.reason is some(reason) {
    <span class="explanation">
      "“{reason.text}” "<small>"{reason.name}, {locale.date(reason.date)}"</small>
    </span>
  } else if correction.needs_reason() {
    <span class="explanation"><span class="badge warning">"Needs a reason"</span></span>
  }
}
