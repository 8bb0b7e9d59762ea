// The book as the player sees it, and the question that choosing an evening may ask.
import fields { Fields }
import extra/data_table
import widgets/dialog
import ./book { Book, stars_to_open }
import ./night { Night }
import ./shelf
import ./world { World }

data Line { night: Night, best: Text }
Line is Fields

pub view BookDialog(edit world: World) {
  live lines = Night.all.map(night => Line { night, best: best_text(@world.book, night) })
  live columns = [
    data_table.column("night", "Evening", sortable: false, cell_class: "wrap"),
    data_table.column("best", "Your best", sortable: false),
    data_table.actions_column("Begin", width: 84),
  ]
  live table = data_table.table(@lines, line => line.night.name, @columns)

  <dialog.Dialog id="book" aria-labelledby="book-title" on.close={@world.close_book()}>
    <h2 id="book-title">"Evenings"</h2>
    <p>"Only stars that you earn yourself, in one finished evening, go in the book."</p>
    if shelf.trouble is some(words) { <p class="trouble">{words}</p> }
    <data_table.Table table={@table} label="Evenings" cards={false}>
      view cell(line, field) {
        match field {
          "night" => {
            <strong>{line.night.label}</strong>" "
            <small>{note_on(@world.book, line.night)}</small>
          }
          "best" => <span class="stars">{line.best}</span>
          else => <button
            class="small"
            aria-label="Begin {line.night.label}"
            disabled={not @world.book.is_open(line.night)}
            on.click={@world.choose(line.night)}
          >
            "Begin"
          </button>
        }
      }
    </data_table.Table>
    <div class="row">
      <button autofocus class="primary" on.click={@world.close_book()}>"Close"</button>
    </div>
  </dialog.Dialog>
}

fn best_text(book: Book, night: Night) -> Text {
  book.best(night).map(best => "{best} of 45") else "—"
}

fn note_on(book: Book, night: Night) -> Text {
  if night.before() is some(before) and not book.is_open(night) {
    return "Needs {stars_to_open} stars on {before.label}"
  }

  night.blurb
}

pub view LeavingQuestion(edit world: World, chosen: Night) {
  <dialog.AlertDialog aria-labelledby="question" on.close={@world.answer(:keep)}>
    <h2 id="question">"Throw this evening away?"</h2>
    <p>"You'd begin {chosen.label} afresh, and lose tonight's batter and stars."</p>
    <div class="row">
      <button autofocus class="primary" on.click={@world.answer(:keep)}>"Keep it"</button>
      <button on.click={@world.answer(:throw_away)}>"Throw it away"</button>
    </div>
  </dialog.AlertDialog>
}
