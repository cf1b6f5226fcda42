// The field in which the head picks who sits a test.
import text_search
import widgets/combobox { MultiSelect, Option }
import ../../src/batches { BatchName }

// `chosen` and `on.change` have the batches' ids.
pub view BatchSelect(batches: [BatchName], chosen: [Text], on.change: List<Text>) {
  var search = ""
  live options = batches.map(it => Option { value: it.id, label: it.name })

  <div class="field">
    <label for="sitters">"Batches that sit it"</label>
    <MultiSelect
      id="sitters"
      placeholder="Add a batch"
      chosen={@options.filter(it => chosen.has(it.value))}
      options={@options.filter(it => text_search.contains(it.label, @search))}
      on.search={@search = value}
      on.change={on.change(value.map(it => it.value))}
    />
  </div>
}
