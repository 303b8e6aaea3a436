// A computer driver can't answer a press in the tick in which it's made.
import ../rules/bus { Team }
import ../rules/driver { Driver }
import ../rules/round { Round }
import ./play { after_a_press }

// Whatever the computer was about to do, its rival's press is too late to change its mind.
pub proof fn no_driver_answers_a_press_at_once(
  driver: Driver,
  round: Round,
  team: Team,
  seed: Int,
) {
  claim driver.presses(after_a_press(round, team.rival()), team, seed)
    == driver.presses(round, team, seed)
}
