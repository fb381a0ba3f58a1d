// An answer with its chance, as a figure and as a bar behind it.
import ../../share/percentage { Figure }

pub view ChanceBar(text: Str, figure: Figure, children: view()) {
  <span class="chance-bar" class.out={figure.price == 0}>
    <span class="fill" style.width="{figure.percent()}%"></span>
    <span class="answer-text">"{text} "</span>
    children()
    <span class="chance number">{figure.text()}</span>
  </span>
}
