// The tray under a race: a button for each bus, with its figures, and the commentary.
import browser
import icons { Icon }
import ./commentary { colour_name }
import ./controls
import ./game
import ./rules/bus { Team }
import ./rules/course { Leg }

pub view Dashboard() {
  <section class="dashboard tray">
    <Cab team={:red}/>
    <div class="commentary">
      <h2>
        "{game.contest.leg().title} " <small>"{game.contest.index + 1} of {Leg.all.size}"</small>
      </h2>
      <p role="status"><span>{commentary.remark(game.contest)}</span></p>
    </div>
    <Cab team={:blue}/>
  </section>
}

view Cab(team: Team) {
  live bus = game.contest.round().bus(team)
  live has_right_of_way =
    game.contest.round().may_yet_meet() and game.contest.round().right_of_way() == team

  <div class="cab {team.name}" role="group" aria-label="{colour_name(team)} bus">
    <DiveButton team={team} label={if @bus.side == :front { "Dive" } else { "Pop up" }}/>
    <dl>
      <div class.gilded={@has_right_of_way}>
        <dt>"Stitch"</dt>
        <dd>
          if @has_right_of_way { <Icon name={icons.crown}/> } {commentary.stitch_length(@bus)}
        </dd>
      </div>
      <div><dt>"Aboard"</dt><dd>{@bus.fares}</dd></div>
      <div><dt>"Score"</dt><dd>{game.contest.score(team)}</dd></div>
    </dl>
  </div>
}

view DiveButton(team: Team, label: Str) {
  live is_computer = game.contest.seats.driver(team) is not none

  <button
    class="patch"
    data-dives
    disabled={@is_computer}
    on.mount={controls.make_pad(element, :button(team))}
    on.click={controls.hear_dive_click(event, team)}
  >
    {commentary.driver_name(game.contest, team)}
    <small>
      if @is_computer { "computer" } else { "{label} " <kbd>{controls.key_for(team)}</kbd> }
    </small>
  </button>
}
