// A list of rows in a form, with one line of headings for them all.
import icons { Icon }

pub view FormRows(
  legend: Str,
  headings: [Str],
  is_empty: Bool,
  buttons: view(),
  children: view(),
  ...fieldset,
) {
  <fieldset class="rows" tabindex="-1" ...>
    <legend>{legend}</legend>
    if not is_empty {
      <div class="headings" aria-hidden="true">
        for heading in headings { <span>{heading}</span> }
      </div>
    }
    children()
    <div class="row">buttons()</div>
  </fieldset>
}

pub view FormRow(label: Str, on.remove, children: view()) {
  <div class="fields-row">
    children()
    <button type="button" class="icon ghost" aria-label="Remove {label}" on.click={on.remove()}>
      <Icon name={icons.x}/>
    </button>
  </div>
}

pub view AddButton(label: Str, on.add) {
  <button type="button" class="small" on.click={on.add()}><Icon name={icons.plus}/>{label}</button>
}
