// The question that Start over asks.
import widgets/dialog
import ../play
import ./double_press

pub view StartOverDialog() {
  <dialog.Dialog
    class="start-over"
    role="alertdialog"
    aria-labelledby="start-over-question"
    on.close={play.keep_chart()}
    on.pointerdown={double_press.note_first_half(event)}
  >
    <h2 id="start-over-question">"Clear this chart?"</h2>
    <div class="answers">
      <button autofocus on.click={play.keep_chart()}>"Keep it"</button>
      <button class="danger" on.click={play.agree_to_start_over()}>"Clear the chart"</button>
    </div>
  </dialog.Dialog>
}
