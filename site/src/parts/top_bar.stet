import icons { Icon }
import widgets/dialog
import ../session
import ../voice
import ./how_to_play { HowToPlay }

pub view TopBar() {
  var is_help_open = false
  var is_asking = false

  // A task stops with its view, so the question can't be left over for another visit's game.
  task ask_to_leave {
    run while @is_asking

    is_sure = await dialog.confirm(
      "End this game?",
      detail: if session.night is none {
        "Nobody will find out who raided the pantry."
      } else {
        "You won’t be able to come back to what happened in the night."
      },
      accept: "End it",
      decline: "Keep playing",
      is_destructive: true,
    )

    if is_sure { session.abandon() }
    @is_asking = false
  }

  <header class="top-bar">
    if session.table is not none {
      <button class="ghost leave" on.click={@is_asking = true}>
        <Icon name={icons.x}/>
        "End game"
      </button>
    }
    <button class="ghost" on.click={voice.toggle()}>
      <Icon name={if voice.is_on { icons.volume_2 } else { icons.volume_x }}/>
      if voice.is_on { "Sound on" } else { "Sound off" }
    </button>
    <button class="ghost" on.click={@is_help_open = true}>
      <Icon name={icons.book_open}/>
      "How to play"
    </button>
  </header>
  if @is_help_open { <HowToPlay on.close={@is_help_open = false}/> }
  <dialog.ConfirmDialog/>
}
