// The bar along the bottom, which has the tools and the clock's controls.
import icons { Icon }
import ../stage { Speed }

pub view Toolbar() {
  <footer class="bar">
    <Speeds/>
  </footer>
}

view Speeds() {
  <div class="segmented" role="group" aria-label="Speed">
    <button aria-label="Pause" aria-pressed={stage.is_paused} on.click={stage.toggle_pause()}>
      <Icon name={icons.pause}/>
    </button>
    for speed in Speed.all {
      <button
        aria-pressed={speed == stage.speed and not stage.is_paused}
        on.click={stage.set_speed(speed)}
      >
        {speed.label}
      </button>
    }
  </div>
}
