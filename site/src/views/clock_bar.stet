// The controls for watching the shelves empty.
import icons { Icon }
import ../playback
import ./words

pub view ClockBar() {
  <div class="clock-bar">
    <button
      class="small play"
      on.click={
        if playback.play.running { playback.pause_at(playback.minutes) } else { playback.play() }
      }
    >
      if playback.play.running {
        <Icon name={icons.pause}/>"Pause"
      } else {
        <Icon name={icons.play}/>"Watch it sell"
      }
    </button>
    <b class="time">{words.clock(playback.minutes)}</b>
    <input
      type="range"
      aria-label="Time"
      aria-valuetext={words.clock(playback.minutes)}
      min="0"
      max={playback.last_minute}
      value={playback.minutes}
      on.input={playback.pause_at(value)}
    />
    <small class="muted">"Restocked at {words.clock(playback.last_minute)}"</small>
    <button class="small ghost" disabled={playback.minutes == 0} on.click={playback.pause_at(0)}>
      "Refill"
    </button>
  </div>
}
