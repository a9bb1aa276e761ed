// A field for choosing several colleagues.
import text_search
import widgets/combobox { MultiSelect, Option }
import ../../src/colleagues { Colleague }

// `search` is what has been typed since the last pick.
pub view PeoplePicker(
  label: Str,
  known: List<Colleague>,
  chosen_ids: List<Text>,
  edit search: Text,
  on.change: List<Text>,
) {
  live chosen = chosen_ids.map(id => Option {
    value: id,
    label: known.first_where(it => it.id == id)?.name else "Someone who has left",
  })

  live options = known.filter(it => text_search.contains(it.name, @search)).map(it => Option {
    value: it.id,
    label: if it.has_left { "{it.name} (has left)" } else { it.name },
  })

  <label for="people-picker">{label}</label>
  <MultiSelect
    id="people-picker"
    placeholder="Type a name"
    chosen={@chosen}
    options={@options}
    on.search={@search = value}
    on.change={on.change(value.map(option => option.value))}
  />
}
