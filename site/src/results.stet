// The tray beside the finished sampler.
import extra/data_table
import ./commentary { ScoreLine }
import ./game
import ./keepsake { SaveButton }

pub view Results() {
  // The buttons appear where the cloth was, and a last tap on that mustn't sweep the sampler away.
  var has_just_ended = true

  task settle {
    await sleep(2s)
    @has_just_ended = false
  }

  <section class="results tray">
    // No button takes the focus, or a last press of Space would sweep the sampler away.
    <h2 tabindex="-1" autofocus>{commentary.verdict(game.contest)}</h2>
    <Scorecard/>
    <div class="choices">
      <button class="patch" disabled={@has_just_ended} on.click={game.rematch()}>
        "Race again"
      </button>
      <button class="patch" disabled={@has_just_ended} on.click={game.leave()}>
        "Change rival"
      </button>
      <SaveButton/>
    </div>
    <p>
      "This was "
      <a href="?pattern={game.contest.seed}" target="_blank">"pattern {game.contest.seed}"</a> "."
    </p>
  </section>
}

view Scorecard() {
  live columns = [
    data_table.column("ledge", "Ledge", sortable: false),
    data_table.column(
      "red",
      commentary.driver_name(game.contest, :red),
      sortable: false,
      numeric: true,
    ),
    data_table.column(
      "blue",
      commentary.driver_name(game.contest, :blue),
      sortable: false,
      numeric: true,
    ),
  ]
  live lines: List<ScoreLine> = commentary.scorecard(game.contest)
  live table = data_table.table(@lines, line => line.ledge, @columns)

  <data_table.Table table={@table} label="Fares delivered" cards={false}/>
}
