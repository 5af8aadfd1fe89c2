// The fields that the forms are built from.

// A field that stands alone, between its label and a hint that turns red if it's wrong.
pub view HintedField(label: Str, hint: Str, is_wrong: Bool, children: view()) {
  <div>
    <label>{label} children()</label>
    <small class={if is_wrong { "danger" } else { "muted" }}>
      {hint}
    </small>
  </div>
}

// A number in a line of fields, under a heading. It has no room for a hint, so it says nothing
// until it's wrong.
pub view NumberInLine(label: Str, edit value: Int?, problem: Text?, problem_id: HtmlName) {
  <input
    inputmode="numeric"
    aria-label={label}
    aria-invalid={problem is not none}
    aria-describedby={problem_id}
    value={edit @value}
  />
  <Problem id={problem_id} text={problem}/>
}

pub view Problem(id: HtmlName, text: Text?) {
  if text is some(sentence) { <small class="problem danger" id={id}>{sentence}</small> }
}

// For a limit's fields, and for its sliders in Settings.
pub view LowStopWarning(start: Int, most: Int) {
  if most < start {
    <small class="warning">"It stops below its start, so it stays at {most}."</small>
  }
}
