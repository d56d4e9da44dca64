import icons { Icon }
import ../player

pub view Transport() {
  <div class="transport row" role="group" aria-label="Playback">
    <button
      class="primary play"
      data-tip="Play or pause"
      data-tip-keys="Space"
      on.click={player.toggle()}
    >
      if player.is_playing {
        <Icon name={icons.pause}/>"Pause"
      } else {
        <Icon name={icons.play}/>"Play"
      }
    </button>
    <button on.click={player.play_meeting()}><Icon name={icons.star}/>"Hear them meet"</button>
    <button class="ghost icon" aria-label="Rewind" data-tip="Rewind" on.click={player.seek(0)}>
      <Icon name={icons.skip_back}/>
    </button>
    <button
      class="ghost icon"
      aria-label="Repeat"
      data-tip="Repeat"
      aria-pressed={player.is_repeating}
      on.click={player.toggle_repeat()}
    >
      <Icon name={icons.repeat}/>
    </button>
  </div>
}
