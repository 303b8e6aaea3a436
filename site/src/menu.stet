import ./game
import ./rules/driver { Driver }
import ./sound

fn start_against(rival: Driver?) {
  sound.wake()
  game.start(rival)
}

pub view Menu() {
  <section class="menu tray">
    <Rules/>
    <div class="rivals" role="group" aria-labelledby="choose">
      <h2 id="choose">"Choose your rival"</h2>
      for driver in Driver.all {
        <button class="patch" aria-label="Race {driver.title}" on.click={start_against(driver)}>
          {driver.title} <small>{driver.manner}</small>
        </button>
      }
      <button class="patch" aria-label="Race a friend" on.click={start_against(none)}>
        "A friend" <small>"keys A and L"</small>
      </button>
    </div>
  </section>
}

view Rules() {
  <dl class="rules">
    <div>
      <dt>"One button"</dt>
      <dd>
        "Tap or press Space to dive through the cloth, and again to pop up. Rockfalls block the front, and purple knots the back."
      </dd>
    </div>
    <div>
      <dt>"Most fares wins"</dt>
      <dd>
        "Passengers wait on the front. Those in your colour pay 1, and gold ones pay 2 to whoever gets there first."
      </dd>
    </div>
    <div>
      <dt>"Hold your line"</dt>
      <dd>
        "Meet on the same side, and the longer stitch has right of way. The other bus is unpicked and loses its fares, but is soon rethreaded, and races on."
      </dd>
    </div>
    <div>
      <dt>"Tips for nerve"</dt>
      <dd>
        "Told to give way? Press once, with your nose in the band marked 2, 4 or 6, to earn that many fares. One tip a round."
      </dd>
    </div>
  </dl>
}
