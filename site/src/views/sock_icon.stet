// A small picture of a sock, for the cards. sock_icon.css knits the stripes.
import ../rules/sock { Pattern }
import ../scene/knit

pub view SockIcon(pattern: Pattern) {
  (red, green, blue) = knit.channels(pattern.color)

  <span
    class="sock stripe-{pattern.stripe.name} size-{pattern.size.name}"
    style.background-color="rgb({red} {green} {blue})"
  ></span>
}
