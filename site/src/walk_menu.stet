// The part of the menu that offers the long walk.
import locale
import widgets/dialog { AlertDialog }

import ./game
import ./keys
import ./rules/route { WalkNumber, number_on, read_number }
import ./rules/walk { Walk }
import ./saved_walks
import ./second_press { SecondPressGuard }
import ./words { result_text, road_name }

fn todays_number() -> WalkNumber? { number_on(try locale.local_date(Clock.now())) }

fn best_text(number: WalkNumber) -> Text {
  best = saved_walks.best_on(number) else return "No road crossed yet"
  "Best: {result_text(best)}"
}

fn standing(walk: Walk) -> Text {
  "{road_name(walk.next_road())}, with {walk.feathers.with_noun("feather")}"
}

pub view WalkMenu() {
  var today = todays_number()
  var typed = ""
  var is_refused = false

  // The walk to begin, once the player has agreed to give up the unfinished one.
  var wanted: WalkNumber? = none

  // The menu may be left open past midnight.
  task follow_the_date {
    loop {
      await sleep(1s)
      @today = todays_number()
    }
  }

  fn begin(number: WalkNumber) {
    if saved_walks.unfinished is none { game.begin_walk(number) } else { @wanted = number }
  }

  fn begin_typed() {
    if read_number(@typed) is some(number) { begin(number) } else { @is_refused = true }
  }

  <section class="walks" aria-label="The long walk">
    <header>
      <h2>"The long walk"</h2>
      <p>"Nine roads to the lake, on three feathers."</p>
    </header>
    if game.was_overtaken {
      <p role="status">"That walk was played on or given up in another tab."</p>
    }
    if saved_walks.unfinished is some(walk) {
      <button class="plain unfinished" on.click={game.continue_walk()}>
        <strong>"Continue walk {walk.number}"</strong>
        <small>{standing(walk)}</small>
        if walk.number != @today { <small>{best_text(walk.number)}</small> }
      </button>
    }
    if @today is some(number) {
      <button class="plain today" on.click={begin(number)}>
        <strong>"Today's walk, {number}"</strong>
        <small>{best_text(number)}</small>
      </button>
    }
    <form on.submit={begin_typed()}>
      <input
        aria-label="Walk number"
        aria-invalid={@is_refused}
        placeholder="A friend's number"
        inputmode="numeric"
        autocomplete="off"
        value={edit @typed}
        on.input={@is_refused = false}
      />
      <button>"Walk it"</button>
    </form>
    if @is_refused {
      <p role="alert">"Type a whole number from 1 to 99999999."</p>
    }
    if read_number(@typed) is some(number) { <p class="best">{best_text(number)}</p> }
    if @wanted is some(number) and saved_walks.unfinished is some(walk) {
      <GiveUp walk={walk} number={number} on.close={@wanted = none}/>
      <SecondPressGuard/>
    }
  </section>
}

// Unlike dialog.confirm, this can ignore the repeats of the Enter that opened it.
view GiveUp(walk: Walk, number: WalkNumber, on.close) {
  <AlertDialog
    aria-label="Give up your walk?"
    on.close={on.close()}
    on.keydown={keys.ignore_repeat(event)}
  >
    <div class="stack">
      <h2>"Give up your walk?"</h2>
      <p>"Walk {walk.number} is on {standing(walk)}. Its best result will be kept."</p>
      <div class="row">
        <button autofocus on.click={on.close()}>"Keep it"</button>
        <button class="danger" on.click={game.begin_walk(number)}>"Start walk {number}"</button>
      </div>
    </div>
  </AlertDialog>
}
