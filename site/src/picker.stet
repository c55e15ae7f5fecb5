import text_search
import widgets/combobox { Option }

// A form's field for choosing a villager or a plot by typing part of its name.
pub view Picker(label: Str, name: HtmlName, options: List<Option>) {
  var typed = ""
  live found = options.filter(option => text_search.contains(option.label, @typed))

  <div>
    <label>
      {label}
      <combobox.SearchableSelect
        name={name}
        options={@found}
        placeholder="Type or choose a name"
        required
        on.search={@typed = value}
      />
    </label>
  </div>
}
