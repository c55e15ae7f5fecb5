import text_search
import widgets/combobox { Option }
import ../../share/spelling

// The options that have what's typed in their names. Besides case and accents, it overlooks all
// that doesn't make a name different in the register.
pub fn matching(options: [Option], typed: Str) -> List<Option> {
  wanted = spelling.key(typed)
  options.filter(option => {
    text_search.contains(option.label, typed)
      or text_search.contains(spelling.key(option.label), wanted)
  })
}

// A form's field for choosing a villager or a plot by typing part of its name.
pub view Picker(label: Str, name: HtmlName, options: List<Option>) {
  var typed = ""
  live found = matching(options, @typed)

  <div>
    <label>
      {label}
      <combobox.SearchableSelect
        name={name}
        options={@found}
        placeholder="Type or choose a name"
        required
        on.search={@typed = value}
      />
    </label>
  </div>
}
