// The part of the menu that offers the long walk.
import locale

import ./game
import ./rules/route { WalkNumber, number_on, read_number }
import ./rules/walk { Walk }

fn todays_number() -> WalkNumber? { number_on(try locale.local_date(Clock.now())) }

pub view WalkMenu() {
  var today = todays_number()
  var typed = ""
  var is_refused = false

  // The menu may be left open past midnight.
  task follow_the_date {
    loop {
      await sleep(1s)
      @today = todays_number()
    }
  }

  fn begin(number: WalkNumber) { game.set_out(Walk(number)) }

  fn begin_typed() {
    if read_number(@typed) is some(number) { begin(number) } else { @is_refused = true }
  }

  <section class="walks" aria-label="The long walk">
    <header>
      <h2>"The long walk"</h2>
      <p>"Nine roads to the lake, on three feathers."</p>
    </header>
    if @today is some(number) {
      <button class="plain today" on.click={begin(number)}>
        <strong>"Today's walk, {number}"</strong>
      </button>
    }
    <form on.submit={begin_typed()}>
      <input
        aria-label="Walk number"
        aria-invalid={@is_refused}
        placeholder="A friend's number"
        inputmode="numeric"
        autocomplete="off"
        value={edit @typed}
        on.input={@is_refused = false}
      />
      <button>"Walk it"</button>
    </form>
    if @is_refused {
      <p role="alert">"Type a whole number from 1 to 99999999."</p>
    }
  </section>
}
