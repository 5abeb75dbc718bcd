// The chart of a trial's misses. Each color has a washing line, where each of its patterns hangs as
// a sock, which is longer and brighter the more it missed.
import ../rules/sock { Color, Pattern, SockSize, Stripe }
import ../scene/knit
import ../trials/trial { Misses }
import ./sock_icon { SockIcon }

const per_line = Stripe.all.size * SockSize.all.size

// `misses` is in order of color, then stripe, and then size.
pub view MissChart(misses: [Misses]) {
  live most = misses.map(it => it.count).max() else 0
  live fewest = misses.map(it => it.count).min() else 0
  var picked: Int? = none
  live shown = @picked else (misses.find_where(it => it.count == @most) else 0)

  fn step(event: KeyEvent) {
    to = @shown + match event.key {
      "ArrowLeft" => -1
      "ArrowRight" => 1
      "ArrowUp" => -per_line
      "ArrowDown" => per_line
      else => return
    }

    event.prevent_default()
    if 0 <= to < misses.size { @picked = to }
  }

  <figure class="misses">
    <div
      class="lines"
      role="application"
      aria-label="The misses of every pattern. The arrow keys read them out."
      tabindex="0"
      on.keydown={step(event)}
    >
      for stripe in Stripe.all {
        <div class="heading" data-tip={stripe.name}>
          <SockIcon pattern={Pattern { color: :blue, stripe, size: :small }}/>
        </div>
      }
      for k, it in misses key k {
        <div
          class="peg"
          role="presentation"
          class.shown={k == @shown}
          on.pointerenter={@picked = k}
          on.click={@picked = k}
        >
          <Stocking
            color={it.pattern.color}
            percent={100 - (@most - it.count) * 75 / max(@most - @fewest, 1)}
          />
        </div>
      }
    </div>
    <figcaption>
      <p aria-live="polite">
        <strong>{misses[@shown].count.with_noun("miss", "misses")}</strong>
        ": {misses[@shown].pattern.describe()}"
      </p>
      <p class="muted">
        "Longer socks missed more, from {@fewest} to {@most}. Each stripe hangs small to large."
      </p>
    </figcaption>
  </figure>
}

view Stocking(color: Color, percent: Int) {
  (red, green, blue) = knit.channels(color)

  <span
    style.height="{percent}%"
    style.opacity="{30 + percent * 7 / 10}%"
    style.background-color="rgb({red} {green} {blue})"
  ></span>
}
