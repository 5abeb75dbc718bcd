// The frame that all the cards share.
import icons { Icon }

pub view Card(title: Str, on.close, children: view(), ...aside) {
  <aside class="panel" aria-label={title} ...>
    <h2>{title}</h2>
    <button class="ghost icon small close" aria-label="Close" on.click={on.close()}>
      <Icon name={icons.x}/>
    </button>
    children()
  </aside>
}
