// An answer with its chance, as a figure and as a bar behind it.
import ../../share/odds { Price, percent, percent_text }

pub view ChanceBar(text: Str, price: Price, children: view()) {
  <span class="chance-bar" class.out={price == 0}>
    <span class="fill" style.width="{percent(price)}%"></span>
    <span class="answer-text">"{text} "</span>
    children()
    <span class="chance number">{percent_text(price)}</span>
  </span>
}
