// The fields for choosing a villager or a plot by typing part of its name.
import editing { Draft }
import text_search
import widgets/combobox { Option }
import ../../share/spelling

// The options that have what's typed in their names. Besides case and accents, it overlooks all
// that doesn't make a name different in the register.
fn matching(options: [Option], typed: Str) -> List<Option> {
  wanted = spelling.key(typed)
  options.filter(option => {
    text_search.contains(option.label, typed)
      or text_search.contains(spelling.key(option.label), wanted)
  })
}

const prompt = "Type or choose a name"

// For a form that's sent by its fields' names.
pub view Picker(label: Str, name: HtmlName, options: List<Option>) {
  var typed = ""
  live found = matching(options, @typed)

  <div>
    <label>
      {label}
      <combobox.SearchableSelect
        name={name}
        options={@found}
        placeholder={prompt}
        required
        on.search={@typed = value}
      />
    </label>
  </div>
}

// For a form that edits a draft. `if_blank` says what no choice means, where one isn't required.
pub view DraftPicker(
  label: Str,
  edit chosen: Draft<Text?>,
  options: List<Option>,
  if_blank: Str? = none,
  hint: Text? = none,
) {
  var typed = ""

  <div>
    <label>
      {label}
      <combobox.SelectField
        value={edit @chosen}
        options={matching(options, @typed)}
        saved={options.first_where(option => option.value == @chosen.text())}
        placeholder={if_blank else prompt}
        required={if_blank is none}
        on.search={@typed = value}
      />
      if hint is some(text) { <small>{text}</small> }
    </label>
  </div>
}
