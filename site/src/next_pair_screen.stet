// The leader's look ahead, for a paper that needn't have been added yet.
import ../../src/colleagues
import ../../src/suggestions
import ./layout { Shell }
import ./people_picker { PeoplePicker }
import ./suggestion { PairSuggestion }

// `authors` has their ids with commas between, and is kept in the address.
view NextPairScreen(edit authors: Text = "") at "/next-pair" in Shell {
  live group = await Server.colleagues.current()
  live suggestion = await Server.suggestions.for_authors(ids_in(@authors))
  var search = ""

  <title>"Next pair"</title>
  <hgroup>
    <h1>"Who should review the next paper?"</h1>
    <p>"The two colleagues whose past catches cover the most kinds of weakness."</p>
  </hgroup>
  <div class="field">
    <PeoplePicker
      label="Leave out its authors, and anyone who is away"
      known={@group}
      chosen_ids={ids_in(@authors)}
      search={edit @search}
      on.change={@authors = value.join(",")}
    />
  </div>
  <PairSuggestion suggestion={@suggestion}/>
}

fn ids_in(text: Str) -> List<Text> {
  text.split(',').list().filter(id => not id.is_empty()).map(id => Text(id))
}
