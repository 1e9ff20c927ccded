// The reader's guesses so far, beside the answers.
import fields
import extra/data_table
import ../lab
import ../lesson/passage { Passage }

data Entry { passage: Text, guess: Text, limit: Text, miss: Text }
Entry is fields.Fields

fn entry_for(passage: Passage) -> Entry? {
  answer = try lab.answer_in(passage)
  Entry {
    passage: passage.tab,
    guess: "{answer.guess}°",
    limit: "{answer.limit}°",
    miss: answer.miss(),
  }
}

pub view Logbook() {
  live columns = [
    data_table.column("passage", "Passage", sortable: false, width: 74),
    data_table.column("guess", "Guess", sortable: false, width: 56, numeric: true),
    data_table.column("limit", "Limit", sortable: false, width: 50, numeric: true),
    data_table.column("miss", "You were", sortable: false, width: 126),
  ]
  live entries = Passage.all.filter_map(entry_for)
  live table = data_table.table(@entries, entry => entry.passage, @columns, is_paged: false)

  <data_table.Table table={@table} label="Your guesses" cards={false} class="logbook"/>
}
