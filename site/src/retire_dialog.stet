// Asks whether to retire a result or put it back, and whether those built on it should go too.
import calls { Seen }
import widgets/dialog
import ../../src/built_on { Offer }
import ../../src/recording
import ../../src/records { ResultNumber }
import ../../src/summaries { Status }

// `is_retired` is what she's about to make it.
pub view RetireDialog(
  number: ResultNumber,
  status: Seen<Status>,
  is_retired: Bool,
  first_offer: Offer,
  on.close,
) {
  // This isn't a live query, or the list could change between her reading it and confirming.
  var offer = first_offer
  var is_ticked = false
  live counted = if @is_ticked and not @offer.counted.is_empty() {
    some(@offer.counted)
  } else {
    none
  }

  live question = if is_retired { "Retire R{number}?" } else { "Put R{number} back in use?" }
  live them = if @counted is some(others) { "all {(others.size + 1).with_commas()}" } else { "it" }

  fn confirm() {
    if @counted is none {
      on.close()
      await Server.recording.set_retired(number, status, is_retired)
      return
    }

    await Server.recording.set_retired(number, status, is_retired, @counted) catch refusal {
      if refusal.kind is :invalid { @offer = await Server.built_on.offer(number, is_retired) }
      fail refusal
    }

    await on.close()
  }

  <dialog.AlertDialog aria-label={@question} on.close={on.close()}>
    <form data-never-store="" on.submit={await confirm()}>
      <h2>{@question}</h2>
      <p>
        if is_retired {
          "It leaves your reruns, but stays in the register. If it's suspect, so is everything that was built on it."
        } else {
          "If it's suspect, it returns to your reruns."
        }
      </p>
      if not @offer.counted.is_empty() {
        <label>
          <input type="checkbox" checked={edit @is_ticked}/>
          if is_retired {
            "Also retire everything built on it"
          } else {
            "Also put back everything built on it"
          }
        </label>
        <Counted offer={@offer} is_retired={is_retired}/>
      }
      <footer>
        <button type="button" on.click={on.close()}>"Cancel"</button>
        <button class="primary">
          if is_retired { "Retire {@them}" } else { "Put {@them} back" }
        </button>
      </footer>
    </form>
  </dialog.AlertDialog>
}

view Counted(offer: Offer, is_retired: Bool) {
  live noun = if is_retired { "result" } else { "retired result" }
  live unnamed = offer.counted.size - offer.named.size

  <div class="counted">
    <p>"That's {offer.counted.size.with_noun(@noun, "{@noun}s")} of yours:"</p>
    <ul>
      for shown in offer.named {
        <li><span class="tag">"R{shown.number}"</span>" {shown.title}"</li>
      }
      if @unnamed > 0 { <li class="muted">"And {@unnamed.with_commas()} more."</li> }
    </ul>
    <p class="muted">"Your colleagues' results stay as they are."</p>
  </div>
}
