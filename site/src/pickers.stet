// The fields that pick batches or chapters. Enter in one of them never sends its form.
import text_search
import unicode
import widgets/combobox { MultiSelect, Option }
import ../../src/batches { BatchName }

// The key handler for every such field. A browser sends the form on Enter, even with Shift held.
pub fn keep_form_unsent(key: KeyEvent) {
  if key.key == "Enter" { key.prevent_default() }
}

// `chosen` and `on.change` have the options' values, and `children` has any hint.
pub view Picker(
  id: HtmlName,
  label: Str,
  options: [Option],
  chosen: [Text],
  placeholder: Str? = none,
  on.change: List<Text>,
  children: view(),
) {
  var search = ""

  <div class="field">
    <label for={id}>{label}</label>
    <MultiSelect
      id={id}
      placeholder={placeholder}
      chosen={options.filter(it => chosen.has(it.value))}
      options={options.filter(it => text_search.contains(it.label, @search))}
      on.search={@search = unicode.trim(value)}
      on.change={on.change(value.map(it => it.value))}
      on.keydown={keep_form_unsent(event)}
    />
    children()
  </div>
}

// Who sits a test. `chosen` and `on.change` have the batches' ids.
pub view BatchSelect(batches: [BatchName], chosen: [Text], on.change: List<Text>) {
  <Picker
    id="sitters"
    label="Batches that sit it"
    placeholder="Add a batch"
    options={batches.map(it => Option { value: it.id, label: it.name })}
    chosen={chosen}
    on.change={on.change(value)}
  />
}
