// A warning of whom a change hurts. It's a span, so that it can stand inside a button.
import icons { Icon }

pub view Caution(text: Str, ...span) {
  <span class="caution" ...><Icon name={icons.triangle_alert}/>{text}</span>
}
