// Asks whether to retire a result or put it back, and whether those built on it should go too.
import calls { Seen }
import widgets/dialog
import ../../src/records { ResultNumber }
import ../../src/retiring { Move, Offer }
import ../../src/summaries { Status }

pub view RetireDialog(
  number: ResultNumber,
  status: Seen<Status>,
  move: Move,
  first_offer: Offer,
  on.close,
) {
  // This isn't a live query, or the list could change between her reading it and confirming.
  var offer = first_offer
  var is_ticked = false
  live counted = if @is_ticked and not @offer.counted.is_empty() {
    some(@offer.counted)
  } else {
    none
  }

  live question = if move is :retire { "Retire R{number}?" } else { "Put R{number} back in use?" }
  live them = if @counted is some(others) { "all {(others.size + 1).with_commas()}" } else { "it" }

  fn confirm() {
    if @counted is none {
      on.close()
      await Server.retiring.confirm(number, status, move)
      return
    }

    await Server.retiring.confirm(number, status, move, @counted) catch refusal {
      if refusal.kind is :invalid { @offer = await Server.retiring.offer(number, move) }
      fail refusal
    }

    await on.close()
  }

  <dialog.AlertDialog aria-label={@question} on.close={on.close()}>
    <form data-never-store="" on.submit={await confirm()}>
      <h2>{@question}</h2>
      <p>
        if move is :retire {
          "It leaves your reruns, but stays in the register. If it's suspect, so is everything that was built on it."
        } else {
          "If it's suspect, it returns to your reruns."
        }
      </p>
      if not @offer.counted.is_empty() {
        <label>
          <input type="checkbox" checked={edit @is_ticked}/>
          if move is :retire {
            "Also retire everything built on it"
          } else {
            "Also put back everything built on it"
          }
        </label>
        <Counted offer={@offer} move={move}/>
      }
      <footer>
        <button type="button" on.click={on.close()}>"Cancel"</button>
        <button class="primary">
          if move is :retire { "Retire {@them}" } else { "Put {@them} back" }
        </button>
      </footer>
    </form>
  </dialog.AlertDialog>
}

view Counted(offer: Offer, move: Move) {
  live noun = if move is :retire { "result" } else { "retired result" }
  live unnamed = offer.counted.size - offer.named.size

  <div class="counted">
    <p>"That's {offer.counted.size.with_noun(@noun, "{@noun}s")} of yours:"</p>
    <ul>
      for shown in offer.named {
        <li><span class="tag">"R{shown.number}"</span>" {shown.title}"</li>
      }
      if @unnamed > 0 { <li class="muted">"And {@unnamed.with_commas()} more."</li> }
    </ul>
    <p class="muted">"Your colleagues' results stay as they are."</p>
  </div>
}
