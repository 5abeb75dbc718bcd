// The card that says what to do, whenever no other card is showing.
import ../bench
import ../editor { Tool }
import ../trials/rosette { Rosette }
import ./card { Card }
import ../pace { early_seconds }

pub var is_open = true

pub fn toggle() { @is_open = not @is_open }

pub view Guide() {
  if not @is_open { return }
  <Card title="Every sock has a twin" class="guide" on.close={toggle()}>
    <p>
      "Well, nearly. A rack has only six pegs to wait on, so twins meet sooner where fewer patterns pass."
    </p>
    <Advice tool={bench.editor.tool}/>
    <Goal/>
  </Card>
}

view Advice(tool: Tool) {
  <ul class="advice">
    match tool {
      :draw => {
        <li>
          <strong>"Drag from a belt to a belt"</strong>" to draw a loop, and then give it a rack."
        </li>
        <li><strong>"Tap a round sign"</strong>" to choose which socks its fork turns off."</li>
        <li><strong>"Tap a sock"</strong>" to follow it."</li>
      }
      :rack => {
        <li><strong>"Tap a belt"</strong>" to put up a rack."</li>
        <li>"Just after a fork is a good place. Just after another rack isn't."</li>
      }
      :erase => {
        <li><strong>"Tap a rack or a loop"</strong>" to take it down."</li>
        <li>"Its socks go to the strays, and you can tip them back."</li>
      }
    }
  </ul>
}

view Goal() {
  [bronze, silver, gold] = Rosette.all.map(it => it.least_score.with_commas()) else return

  <p class="goal">
    <strong>"Win a rosette"</strong>
    " in a Trial: pair {bronze} socks within {early_seconds} seconds "
    "for bronze, {silver} for silver or {gold} for gold."
  </p>
}
